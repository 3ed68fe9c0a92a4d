fn read(text: Str) -> Reader {
  var reader = Reader.new()
  for line in text.split('\n') { reader.read_line(line) }
  reader
}

// Returns the notes, or else the mistake.
fn played(text: Str) -> Text {
  melody.format(read(text).notes) catch e { "{e}" }
}

test "a key sets its signature from there on" {
  expect played("K:Ador\nFCGB|\nK:Bb\nBEAe|[K:E Mixolydian]FCGD|[K:F#m]FCGD|[K:none]FB|")
    == "F# C G B Bb Eb A eb F# C# G# D F# C# G# D F B"
  expect played(" % a comment\n[M:4/4] [K: Cb ]cF") == "B E"
}

test "an accidental holds in every octave until the next bar line or key" {
  expect played("K:D\n=cCc'|c^GgG,|G_B=B^^F__E|FE^A[K:G]A|")
    == "c C c' c# G# g# G#, G Bb B G D F# E Bb A"
  expect played("K:C\n^F" + each("\n", "\\\n", "\nM:3/4\n", "[2", "z") + "F") == "F# F#"
  expect played("K:C\n^F" + each("|", "||", "|:", "|2", "\nK:C\n") + "F") == "F# F"
  expect played("K:C\n\{^F}F") == "F"
}

fn in_g(music: Str) -> Text { played("K:G\n{music}") }

test in_g {
  "A2-A B-c"          => "A B c"
  "A-a -a"            => "A a"
  "-A-A-|A A-"        => "A A"
  "A-\nzA"            => "A"
  "^c-|c c"           => "c# c"
  "^c-|c-|^c c"       => "c# c#"
  "d-^d"              => "d eb"
  "^c-|=c"            => "c# c"
  "^A-_B"             => "Bb Bb"
  "F-[K:C]F F"        => "F# F"
  "[G,D]2 [gB]"       => "D g"
  "[^B_c] [^C2 e2] c" => "c e c#"
  "[DA]-[FA]-A"       => "A"
  "[DA-]A [D-A]A"     => "A A A"
  "A-[Ad] [D-d]D"     => "A d d D"
  "^c-|[Ac] c"        => "c# c"
}

test "a note has to be on the piano, as it sounds" {
  expect in_g("A,,,, c''' ^^G,,,,") == "A,,,, c''' A,,,,"
  expect played("K:D\n=c'''-|c'''") == "c'''"
  expect played("K:D\nc'''") == "\"c'''\" is outside a piano's range"

  note = each("_A,,,,", "d'''", "C" + ",".repeat(64), "c" + "'".repeat(64))
  expect in_g(each(note, "[{note}e]")) == "\"{note}\" is outside a piano's range"
}

test played {
  "K:G\nA [] B"   => `"[]" is a chord with no notes`
  "K:G\n[DA B|c]" => `"|" can't be in a chord`
  "K:G\nA\\B"     => `"\" isn't a note, or a sign that can go there`
  "K:G\nA\\ % B"  => "A"
  "K:G\nA:B"      => ""
  "K:"            => `"K:" isn't a known key`
  "K:G\nA[K:H]"   => `"K:H" isn't a known key`
  "V:1"           => `"V:1" starts a voice, and voices can't be read`
  "K:G\n[V:2]A"   => `"V:2" starts a voice, and voices can't be read`
  " AB\nK:G"      => `"A" is music before the K: field`
  "z|[K:G]A"      => `"z" is music before the K: field`
}

test "the title is the first one" {
  expect read("R:reel\nT: Hooray! % a comment\nT:Another\nK:G\n[T:A third]").title == "Hooray!"
  expect read("K:G\nw: 12\" of words").title is none
}
