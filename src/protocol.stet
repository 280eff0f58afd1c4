// Parses a line into a request. README.md lists the commands.
import unicode
import ./commands { Command }
import ./lot { AssayNumber, max_assays }
import ./ore { Analyte, Grade }
import ./queries { Query, Survey }
import ./reason { VisibleReason }
import ./refusal { Refusal }
import ./stack { Method }
import ./target { GradeLimits, Target, TonnageLimits }
import ./units { Amount, LotId, Name, Percent, Station, Thousandths, Tonnes }
import ./yard { Cut, Deposit }

const usual_ranking_size = 10
const max_ranking_size = 100

pub type Request =
  | command(Command)
  | query(Query)
  | survey(Survey)
  | begin(shipment: Name)
  | in_trial(TrialRequest)
  | commit(exception: VisibleReason?)
  | abort

pub type TrialRequest =
  | cut(Cut)
  | blend
  | list_cuts
  | savepoint(Name)
  | roll_back(Name)
  | undo
  | drop(number: Size)
  | rank(bite: Amount, count: Size)
  | refresh

pub fn parse(line: [u8]) -> Request {
  text = line.utf8() else fail Refusal(:unknown, "that isn't UTF-8 text")
  words = text.words().list()
  match words[..] {
    ["PILE", name, length] => :command(:add_pile(parse_name(name), parse_station(length)))
    ["DEPOSIT", lot, pile, first, last, tonnes, fe, sio2, al2o3, p] => :command(:deposit(Deposit {
      lot: parse_lot(lot),
      pile: parse_name(pile),
      first: parse_station(first),
      last: parse_station(last),
      tonnes: parse_amount(tonnes),
      grade: parse_grade(fe, sio2, al2o3, p),
    }))
    ["ASSAY", lot, number, fe, sio2, al2o3, p, ..] => :command(
      :assay(
        parse_lot(lot),
        parse_assay_number(number),
        parse_grade(fe, sio2, al2o3, p),
        parse_reason(words[7..], "an assay"),
      )
    )
    ["WITHDRAW", lot, ..] =>
      :command(:withdraw(parse_lot(lot), parse_reason(words[2..], "a withdrawal")))
    ["REPLACE", old_lot, new_lot, tonnes, ..] => :command(
      :replace(
        parse_lot(old_lot),
        parse_lot(new_lot),
        parse_amount(tonnes),
        parse_reason(words[4..], "a replacement"),
      )
    )
    ["ORDER", shipment, tonnes, _, ..] =>
      :command(:order(parse_name(shipment), parse_target(tonnes, words[3..])))
    ["PILES"] => :query(:piles)
    ["STATIONS", pile] => :survey(:stations(parse_name(pile)))
    ["LAYERS", pile, station] => :survey(:layers(parse_name(pile), parse_station(station)))
    ["LOT", lot] => :query(:lot(parse_lot(lot)))
    ["HISTORY", lot] => :query(:history(parse_lot(lot)))
    ["TRACE", lot] => :query(:trace(parse_lot(lot), none))
    ["TRACE", lot, after] => :query(:trace(parse_lot(lot), parse_name(after)))
    ["SHIPMENTS"] => :query(:shipments(none))
    ["SHIPMENTS", after] => :query(:shipments(parse_name(after)))
    ["SHIPMENT", name] => :query(:shipment(parse_name(name)))
    ["CUTS", name] => :query(:cuts(parse_name(name)))
    ["SOURCES", name, cut] => :query(:sources(parse_name(name), parse_number(cut, "a cut")))
    ["BEGIN", shipment] => :begin(parse_name(shipment))
    ["CUT", method, pile, station, tonnes] => :in_trial(:cut(Cut {
      method: Method.from_name(method) else fail Refusal(:bad, "a method is top or face"),
      pile: parse_name(pile),
      station: parse_station(station),
      tonnes: parse_amount(tonnes),
    }))
    ["BLEND"] => :in_trial(:blend)
    ["TRIAL"] => :in_trial(:list_cuts)
    ["SAVEPOINT", name] => :in_trial(:savepoint(parse_name(name)))
    ["ROLLBACK", name] => :in_trial(:roll_back(parse_name(name)))
    ["RANK", bite] => :in_trial(:rank(parse_amount(bite), usual_ranking_size))
    ["RANK", bite, count] => :in_trial(:rank(parse_amount(bite), parse_ranking_size(count)))
    ["UNDO"] => :in_trial(:undo)
    ["DROP", number] => :in_trial(:drop(parse_cut_number(number)))
    ["REFRESH"] => :in_trial(:refresh)
    ["COMMIT"] => :commit(none)
    ["COMMIT", "EXCEPT", ..] => :commit(parse_reason(words[2..], "an exception"))
    ["ABORT"] => :abort
    [command, ..] if usage(command) is some(form) => fail Refusal(:bad, "usage: {form}")
    else => fail Refusal(:unknown, "that isn't a command")
  }
}

table usage(command: Str) -> Str? {
  "PILE"      => "PILE name stations"
  "DEPOSIT"   => "DEPOSIT lot pile first last tonnes fe=% sio2=% al2o3=% p=%"
  "ASSAY"     => "ASSAY lot n fe=% sio2=% al2o3=% p=% reason"
  "WITHDRAW"  => "WITHDRAW lot reason"
  "REPLACE"   => "REPLACE old new tonnes reason"
  "ORDER"     => "ORDER shipment tonnes=low/aim/high analyte=low/aim/high..."
  "PILES"     => "PILES"
  "STATIONS"  => "STATIONS pile"
  "LAYERS"    => "LAYERS pile station"
  "LOT"       => "LOT lot"
  "HISTORY"   => "HISTORY lot"
  "TRACE"     => "TRACE lot [after]"
  "SHIPMENTS" => "SHIPMENTS [after]"
  "SHIPMENT"  => "SHIPMENT shipment"
  "CUTS"      => "CUTS shipment"
  "SOURCES"   => "SOURCES shipment cut"
  "BEGIN"     => "BEGIN shipment"
  "CUT"       => "CUT top|face pile station tonnes"
  "BLEND"     => "BLEND"
  "TRIAL"     => "TRIAL"
  "SAVEPOINT" => "SAVEPOINT name"
  "ROLLBACK"  => "ROLLBACK name"
  "RANK"      => "RANK tonnes [count]"
  "UNDO"      => "UNDO"
  "DROP"      => "DROP n"
  "REFRESH"   => "REFRESH"
  "COMMIT"    => "COMMIT [EXCEPT reason]"
  "ABORT"     => "ABORT"
  else        => none
}

fn parse_name(word: Str) -> Name {
  Name.of(word) else fail Refusal(:bad, "a name is 1 to 32 of a-z, 0-9, - and _")
}

fn parse_station(word: Str) -> Station {
  if word.parse_digits(10) is some(number) and Station.of(number) is some(station) {
    return station
  }

  fail Refusal(:bad, "a station is a number from 1 to {units.max_stations}")
}

fn parse_number(word: Str, what: Str) -> Int {
  word.parse_digits(10) else fail Refusal(:bad, "{what} is a whole number")
}

fn parse_lot(word: Str) -> LotId { LotId(parse_number(word, "a lot")) }

// A number that's too large to hold isn't malformed. It just isn't one of a trial's cuts.
fn parse_cut_number(word: Str) -> Size {
  word.parse_size_clamped() else fail Refusal(:bad, "a cut is a whole number")
}

fn parse_assay_number(word: Str) -> AssayNumber {
  if word.parse_digits(10) is some(count) and AssayNumber.of(count) is some(number) {
    return number
  }

  fail Refusal(:bad, "an assay's number is from 1 to {max_assays}")
}

fn parse_ranking_size(word: Str) -> Size {
  if word.parse_digits(10) is some(count) and 1 <= count <= max_ranking_size { return count }
  fail Refusal(:bad, "a count is from 1 to {max_ranking_size}")
}

// A reason is shown to other controllers, so it can't hold anything that would drive a terminal.
fn parse_reason(words: [Str], what: Str) -> VisibleReason {
  text = words.join(" ")
  if text.char_list().any(c => c.is_unsafe_to_print()) {
    fail Refusal(:bad, "a reason can't have control characters")
  }

  VisibleReason.of(unicode.trim(text))
    else fail Refusal(:bad, "{what} needs a reason with a letter or digit")
}

fn parse_amount(word: Str) -> Amount {
  if Tonnes.read(word) is some(tonnes) and Amount.of(tonnes) is some(amount) { return amount }
  fail Refusal(:bad, "tonnes are from 0.001 to {units.max_tonnes}, with at most 3 decimals")
}

fn parse_percent(word: Str) -> Percent {
  if Thousandths.read(word) is some(number) and Percent.of(number) is some(percent) {
    return percent
  }

  fail Refusal(:bad, "a percentage is from 0 to 100, with at most 3 decimals")
}

fn parse_grade(fe: Str, sio2: Str, al2o3: Str, p: Str) -> Grade {
  grade = Grade {
    fe: parse_percent(value_of("fe", fe)),
    sio2: parse_percent(value_of("sio2", sio2)),
    al2o3: parse_percent(value_of("al2o3", al2o3)),
    p: parse_percent(value_of("p", p)),
  }

  if grade.fe + grade.sio2 + grade.al2o3 + grade.p > 100 {
    fail Refusal(:bad, "the grade adds up to more than 100 percent")
  }

  grade
}

fn parse_target(tonnes: Str, grade_words: [Str]) -> Target {
  tonnage = parse_tonnage_limits(tonnes)
  var grades = List<GradeLimits>()
  for word in grade_words {
    limits = parse_grade_limits(word)
    if grades.any(earlier => earlier.analyte == limits.analyte) {
      fail Refusal(:bad, "{limits.analyte.name} is given twice")
    }

    grades.push(limits)
  }

  Target { tonnes: tonnage, grades }
}

fn parse_tonnage_limits(word: Str) -> TonnageLimits {
  [low, aim, high] = value_of("tonnes", word).split('/').map(part => parse_amount(part))[..]
    else fail Refusal(:bad, "limits are written low/aim/high")
  if not low <= aim <= high { fail Refusal(:bad, "tonnes need low <= aim <= high") }
  TonnageLimits { low, aim, high }
}

fn parse_grade_limits(word: Str) -> GradeLimits {
  (label, _) = word.cut('=')
  analyte =
    Analyte.from_name(label) else fail Refusal(:bad, "the analytes are fe, sio2, al2o3 and p")
  [low, aim, high] = value_of(label, word).split('/').map(part => parse_percent(part))[..]
    else fail Refusal(:bad, "limits are written low/aim/high")
  if not target.leaves_room(low, aim, high) { fail Refusal(:bad, "{label} needs low < aim < high") }
  GradeLimits { analyte, low, aim, high }
}

// Returns what follows "label=" in a word.
fn value_of(label: Str, word: Str) -> Str {
  word.strip_prefix("{label}=") else fail Refusal(:bad, "expected {label}= next")
}
