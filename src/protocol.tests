import ./site

const sample_lines: [Str] = [
  "PILE south 100",
  "DEPOSIT 3 north 1 3 300 fe=60 sio2=6 al2o3=3 p=0.1",
  "ASSAY 1 1 fe=61 sio2=5 al2o3=3 p=0.1 lab sheet",
  "REPLACE 1 4 30 weighbridge slip",
  "WITHDRAW 2 wrong pile",
  "ORDER pier tonnes=1/2/3 fe=61/62/63 p=0/0/1",
  "LAYERS north 1",
  "LOT 1",
  "HISTORY 1",
  "TRACE 1 cape",
  "SHIPMENTS cape",
  "SOURCES cape 1",
  "CUT face north 1 5",
  "RANK 5 3",
  "DROP 1",
  "COMMIT EXCEPT a reason",
]

test "a line with any one word replaced gets an answer" (word: Text, number: Int) {
  var mine = site.with_layered_pile()
  mine.accepts(["BEGIN cape", "CUT top north 1 5"])
  for line in sample_lines {
    words = line.words().list()
    for at in 0..words.size {
      for odd in [word, "{number}", "fe={word}", "fe={number}", "tonnes=1/{number}/{word}"] {
        reply = mine.send("{words[..at].join(" ")} {odd} {words[at + 1..].join(" ")}")
        expect reply.words().first() is some("OK" | "LIST" | "ERR")
      }
    }
  }
}

test "bytes that aren't text aren't a command" {
  expect parse([0xff, 0xfe]) fails Refusal { code: :unknown, .. }
}

test "a name has at most 32 characters" {
  var mine = site.after([])
  expect mine.send("PILE {"x".repeat(32)} 1") == "OK"
  expect mine.send("PILE {"x".repeat(33)} 1").starts_with("ERR bad ")
}

test "a reason that shows as nothing is refused" {
  var mine = site.with_layered_pile()
  mine.accepts(["BEGIN cape", "CUT top north 1 5"])
  request = each("COMMIT EXCEPT", "ASSAY 1 1 {site.lean}", "WITHDRAW 1", "REPLACE 1 3 5")
  blank = each("\u{3164}", "\u{2800}", "\u{ad}", "\u{115f}\u{1160}", "\u{ffa0} ...", "\u{fe0f}")
  expect mine.send("{request} {blank}").starts_with("ERR bad ")
}

test "one letter or digit of any script makes a reason, which is saved with the rest of it" {
  var mine = site.with_layered_pile()
  reason = each("x", "7", "ж", "买", "한", "\u{663}", "\u{3164}a\u{ad}", "#4 …")
  mine.accepts(["WITHDRAW 1 {reason}"])
  expect mine.send("HISTORY 1").ends_with(" reason={reason}")
}
