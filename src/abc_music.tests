fn read(text: Str) -> Reader {
  var reader = Reader.new()
  for line in text.split('\n') { reader.read_line(line) }
  reader
}

// Returns the notes, or else the mistake.
fn played(text: Str) -> Text {
  melody.format(read(text).notes()) catch e { "{e}" }
}

test "a key sets its signature from there on" {
  expect played("K:Ador\nFCGB|\nK:Bb\nBEAe|[K:E Mixolydian]FCGD|[K:F#m]FCGD|[K:none]FB|")
    == "F# C G B Bb Eb A eb F# C# G# D F# C# G# D F B"
  expect played(" % a comment\n[M:4/4] [K: Cb ]cF") == "B E"
}

test "an accidental holds in every octave until the next bar line or key" {
  expect played("K:D\n=cCc'|c^GgG,|G_B=B^^F__E|FE^A[K:G]A|")
    == "c C c' c# G# g# G#, G Bb B G D F# E Bb A"
  expect played("K:C\n^F" + each("\n", "\\\n", "\nM:3/4\n", "[2", "z") + "F") == "F# F#"
  expect played("K:C\n^F" + each("|", "||", "|:", "|2", "\nK:C\n") + "F") == "F# F"
  expect played("K:C\n\{^F}F") == "F"
}

fn in_g(music: Str) -> Text { played("K:G\n{music}") }

test in_g {
  "A2-A B-c"          => "A B c"
  "A-a -a"            => "A a"
  "-A-A-|A A-"        => "A A"
  "A-\nzA"            => "A"
  "^c-|c c"           => "c# c"
  "^c-|c-|^c c"       => "c# c#"
  "d-^d"              => "d eb"
  "^c-|=c"            => "c# c"
  "^A-_B"             => "Bb Bb"
  "F-[K:C]F F"        => "F# F"
  "[G,D]2 [gB]"       => "D g"
  "[^B_c] [^C2 e2] c" => "c e c#"
  "[DA]-[FA]-A"       => "A"
  "[DA-]A [D-A]A"     => "A A A"
  "A-[Ad] [D-d]D"     => "A d d D"
  "^c-|[Ac] c"        => "c# c"
}

test "a note has to be on the piano, as it sounds" {
  expect in_g("A,,,, c''' ^^G,,,,") == "A,,,, c''' A,,,,"
  expect played("K:D\n=c'''-|c'''") == "c'''"
  expect played("K:D\nc'''") == "\"c'''\" is outside a piano's range"

  note = each("_A,,,,", "d'''", "C" + ",".repeat(64), "c" + "'".repeat(64))
  expect in_g(each(note, "[{note}e]")) == "\"{note}\" is outside a piano's range"
}

test played {
  "K:G\nA [] B"   => `"[]" is a chord with no notes`
  "K:G\n[DA B|c]" => `"|" can't be in a chord`
  "K:G\nA\\B"     => `"\" isn't a note, or a sign that can go there`
  "K:G\nA\\ % B"  => "A"
  "K:G\nA:B"      => ""
  "K:"            => `"K:" isn't a known key`
  "K:G\nA[K:H]"   => `"K:H" isn't a known key`
  "V:1"           => `"V:1" starts a voice, and voices can't be read`
  "K:G\n[V:2]A"   => `"V:2" starts a voice, and voices can't be read`
  " AB\nK:G"      => `"A" is music before the K: field`
  "z|[K:G]A"      => `"z" is music before the K: field`
}

test "the title is the first one" {
  expect read("R:reel\nT: Hooray! % a comment\nT:Another\nK:G\n[T:A third]").title == "Hooray!"
  expect read("K:G\nw: 12\" of words").title is none
}

fn in_c(music: Str) -> Text { played("K:C\n{music}") }

test in_c {
  "CD|EF:|GA:|"                      => "C D E F C D E F G A G A"
  "C|:DE::FG:||:AB:|c|]"             => "C D E D E F G F G A B A B c"
  "|:CD|[1 EF:|[2 GA||Bc|1 d:|2 e|]" => "C D E F C D G A B c d B c e"
  "CD||EF:|G|:A||B:|"                => "C D E F E F G A B A B"
  "C[|D:|]E||:F:|:G:||"              => "C D D E F F G G"
  "|:C|:D:|E:|"                      => "C D D E E"
  "C|:D|1 E"                         => "C D E"
  ":|:|C|::|"                        => "C"
  "|:C|1 D|1 E||F:|2 G:|"            => "C D E F C G G"
  "C|1 D|2 E||F:|"                   => "C D E F F"
  "|:C|1 D::E:|"                     => "C D C E E"
}

test "pitches and ties are settled before repeats are played" {
  expect in_g("|:F=F[K:F]B|F^F:|F|]") == "F# F Bb F F# F# F Bb F F# F"
  expect in_c("|:AB A-:|c") == "A B A A B A c"
  expect in_c("|:C^A-|1 AB:|2 Ac|]") == "C Bb B C Bb A c"
  expect in_c("A-|:AB:|") == "A B B"
}
