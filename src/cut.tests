import ./samples

// Shows the cut as `|`, or as `?` if it's uncertain. The French column is expected at cell 24.
fn shown(text: Str, is_confirmed: Bool = true) -> Text {
  line = text_lines.read(text)[0]
  cut = choose(line, Guide { english_start: 0, french_start: 24, is_confirmed }, samples.lists())
  var words = line.words.map(word => word.text)
  words.insert(cut.at, if cut.is_certain { "|" } else { "?" })
  words.join(" ")
}

test "plain spacing needs no list" {
  expect shown("xx yy                   zz ww") == "xx yy | zz ww"
  expect shown("xx yy                 zz ww") == "xx yy | zz ww"
  expect shown("xx.  yy                     zz.  ww") == "xx. yy | zz. ww"
  expect shown("xx yy") == "xx yy |"
  expect shown("                        zz   ww") == "| zz ww"
}

test "a name in the other language stays in its column" {
  expect shown("the Société des routes   the road") == "the Société des routes | the road"
  expect shown("the Société des routes  the road") == "the Société des routes ? the road"
  expect shown("Société des routes") == "Société des routes ?"
}

test "a short line that has lost its gap is in doubt" {
  expect shown("road. route.") == "road. route. ?"
}

test "an overlong word is English, wherever it ends" {
  address = "https://example.org/notices/2027/ferry"
  expect shown("{address}  zz ww") == "{address} | zz ww"
  expect shown(address) == "{address} |"
}

test "a gap that jumps is certain only if the lists vouch for it" {
  expect shown("the road    la route est fermée") == "the road | la route est fermée"
  expect shown("xx          zzzzzzzzzzzzzzzzzzzzzzzzzzzz") == "xx ? zzzzzzzzzzzzzzzzzzzzzzzzzzzz"
}

test "a single space is never certain" {
  expect shown("the road is now closed la route") == "the road is now closed ? la route"
  expect shown("the road is closed to all la loi") == "the road is closed to all ? la loi"
  expect shown("xxxxxxxxxxx yyyyyyyyyyy zz ww") == "xxxxxxxxxxx yyyyyyyyyyy ? zz ww"
}

test "two spaces after a sentence aren't the gap" {
  expect shown("stop.  See the Act") == "stop. See the Act |"
  expect shown("the road is to stop.  See the Act", is_confirmed: false)
    == "the road is to stop. See the Act ?"
}

test "a row of a table has rival gaps" {
  expect shown("Fee        $25          Droit      25") == "Fee $25 ? Droit 25"
}

test "a word that stands between the columns is in doubt" {
  expect shown("              xx") == "xx ?"
  expect shown("                   xx") == "? xx"
}

test "on a lone line, one word can choose among even gaps, but not against a wider one" {
  expect shown("the  road  is  closed  now  route", is_confirmed: false)
    == "the road is closed now | route"
  expect shown("the  road  is  closed   now  route", is_confirmed: false)
    == "the road is closed now ? route"
}
