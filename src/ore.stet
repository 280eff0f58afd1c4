// Ore, its grade, and the arithmetic of blending it. Nothing here rounds, except to show a grade.
import ./units { Amount, LotId, Percent, Tonnes }

// What an assay measures: iron, and the impurities silica, alumina and phosphorus.
pub type Analyte = fe | sio2 | al2o3 | p

pub data Grade { fe: Percent, sio2: Percent, al2o3: Percent, p: Percent }

pub fn Grade.percent(self, analyte: Analyte) -> Percent {
  match analyte {
    :fe => @fe
    :sio2 => @sio2
    :al2o3 => @al2o3
    :p => @p
  }
}

// Some of one lot's ore, either lying at a station or taken from there by a cut.
pub data Cell { lot: LotId, tonnes: Amount, grade: Grade }

// Claims use this and the code uses `weigh`, so that one slip can't be in both.
pub spec fn kilograms_in(cells: [Cell]) -> Int { cells.sum(cell => cell.tonnes.units) }

pub fn weigh(cells: [Cell]) -> Tonnes { Tonnes.units(cells.sum(cell => cell.tonnes.units)) }

// A mixture of ore. Each analyte's content is the sum of kilograms times thousandths of a percent.
pub data Blend { tonnes: Tonnes = 0, fe: Int = 0, sio2: Int = 0, al2o3: Int = 0, p: Int = 0 }

pub fn Blend.content(self, analyte: Analyte) -> Int {
  match analyte {
    :fe => @fe
    :sio2 => @sio2
    :al2o3 => @al2o3
    :p => @p
  }
}

// Whether a blend is these cells mixed into `base`, with each counted in proportion to its weight.
pub spec fn is_blend_of(blend: Blend, base: Blend, cells: [Cell]) -> Bool {
  blend.tonnes.units == base.tonnes.units + kilograms_in(cells) and every analyte: Analyte {
    blend.content(analyte)
      == base.content(analyte)
        + cells.sum(cell => cell.tonnes.units * cell.grade.percent(analyte).units)
  }
}

pub fn Blend.plus(self, cells: [Cell]) -> Blend {
  claim is_blend_of(result, self, cells)

  Blend {
    tonnes: @tonnes + weigh(cells),
    fe: @fe + content_of(cells, :fe),
    sio2: @sio2 + content_of(cells, :sio2),
    al2o3: @al2o3 + content_of(cells, :al2o3),
    p: @p + content_of(cells, :p),
  }
}

fn content_of(cells: [Cell], analyte: Analyte) -> Int {
  cells.sum(cell => cell.tonnes.units * cell.grade.percent(analyte).units)
}

pub fn mix(cells: [Cell]) -> Blend { Blend {}.plus(cells) }

type ShownPercent = Decimal(4)

pub fn Grade.describe(self) -> Text {
  words = Analyte.all.map(analyte => {
    percent = ShownPercent.from_decimal(@percent(analyte), :half_even)
      else panic("a grade is at most 100 percent")
    "{analyte.name}={percent}"
  })

  words.join(" ")
}

// An empty blend has no grade, so it shows only its tonnes.
pub fn Blend.describe(self) -> Text {
  var text = "tonnes={@tonnes}"
  if @tonnes <= 0 { return text }
  for analyte in Analyte.all {
    percent = ShownPercent.from_ratio(@content(analyte), @tonnes.units * 1_000, :half_even)
      else panic("a grade is at most 100 percent")
    text.add(" {analyte.name}={percent}")
  }

  text
}
