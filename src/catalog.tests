import ./samples { catalog_csv, example_struts }

test "the push follows the catalog, and the gas law" {
  strut = example_struts()[0]  // It pushes with 400 N at 385 mm, and 520 N at 235 mm.
  expect strut.push(385_000, 20) == 400_000
  expect strut.push(310_000, 20) == 460_000
  expect strut.push(235_000, 20) == 520_000
  expect strut.push(385_000, 65) == 461_402
  expect strut.push(385_000, -5) == 365_887
}

test "a weak or strong strut is off by the same share all along its stroke" {
  strut = example_struts()[0]
  expect strut.push(385_000, 20, 85) == 340_000
  expect strut.push(310_000, 20, 85) == 391_000
  expect strut.push(235_000, 20, 125) == 650_000
  expect strut.push(385_000, 65, 50) == 230_701
}

test "a spreadsheet's export is read, whatever its order of columns" {
  header =
    "\u{feff}price,name,friction_n,diameter_mm,compressed_n,extended_n,compressed_mm,extended_mm"
  [strut] = parse("{header}\r\n$40,\"A, long\",0,18.5, 520,400,235.5,385\r\n") else panic("one row")
  expect strut.name == "A, long" and strut.radius() == 9_250
  expect strut.compressed() == 235_500 and strut.extended() == 385_000
}

fn complaint(text: Str) -> Text {
  _ = parse(text) catch e { return "{e}" }
  "accepted"
}

test "a mistake is named" {
  expect complaint(catalog_csv.lines()[0]) == "the catalog has no struts"
  expect complaint(catalog_csv.replace("385,235", "385,385"))
    == "compressed_mm must be below extended_mm, on line 2"
  expect complaint(catalog_csv.replace("600,780", "780,600"))
    == "compressed_n can't be below extended_n, on line 4"
  expect complaint(catalog_csv.replace("1400,2000", "-1,2000")).contains("must be 1 to 100000")
  expect complaint(catalog_csv.replace("diameter_mm", "tube")).contains("diameter_mm")
}

test "a name may be listed again, but only with the same figures" {
  name = each("GS18-200-400", "gs18-200-400", "GS18-200-400\u{a0}")
  expect complaint("{catalog_csv}{name},485,285,400,520,18,30") == "accepted"
  expect complaint("{catalog_csv}{name},485,285,400,520,19,30").starts_with("two different struts")
}

// Returns a catalog that lists one strut for each of these cells.
fn with_tolerances(cells: [Str]) -> Text {
  rows = cells.map(cell => "A,485,285,400,520,18,30,{cell}\n")
  "{catalog_csv.lines()[0]},tolerance_pct\n{rows.join("")}"
}

test "a tolerance is a whole number up to 25, and 0 if its cell is blank or its column missing" {
  expect parse(with_tolerances(["25"]))[0].tolerance_pct == 25
  expect parse(with_tolerances([each("0", "", " ", `""`)]))[0].tolerance_pct == 0
  expect example_struts()[0].tolerance_pct == 0
  expect complaint(with_tolerances([each("26", "-1", "2.5", "5%", "x")])).contains("tolerance_pct")
}

test "struts that share a name have to share their tolerance" {
  expect complaint(with_tolerances(["", "0"])) == "accepted"
  expect complaint(with_tolerances(["5", "5"])) == "accepted"
  expect complaint(with_tolerances(["5", ""])) == "two different struts are named A"
}

// Returns a catalog with these extra columns, which all have a 5.
fn with_columns(headings: [Str]) -> Text {
  cells = ",5".repeat(headings.size)
  "{catalog_csv.lines()[0]},{headings.join(",")}\nA,485,285,400,520,18,30{cells}\n"
}

fn misspelled(heading: Str) -> Text {
  "the heading {heading} looks like a misspelled tolerance_pct"
}

test "without tolerance_pct, the first heading that contains toler is refused" {
  heading = each("toler", "tolerance", "Tolerance_pct", "TOLERANCE", "length_tolerance_mm")
  expect complaint(with_columns([heading])) == misspelled(heading)
  expect complaint(with_columns(["price", " {heading} ", "tolerances"])) == misspelled(heading)
  expect complaint(with_columns([heading, heading])) == misspelled(heading)
  expect complaint("\u{feff}\n{heading},name") == misspelled(heading)
}

test "a heading that a line break keeps from being tolerance_pct is refused" {
  expect complaint(with_columns(["\"tolerance_pct\n\""])) == line_break(1)
}

test "beside tolerance_pct, such a heading is ignored" {
  heading = each("tolerance_pct", " tolerance_pct\t", `"tolerance_pct"`)
  expect parse(with_columns(["length_tolerance_mm", heading]))[0].tolerance_pct == 5
}

test "other misspellings are ignored, and so is toler in a cell" {
  expect parse(with_columns([each("tol_pct", "tolrance_pct")]))[0].tolerance_pct == 0
  expect complaint("{catalog_csv}Tolerant,485,285,400,520,18,30") == "accepted"
}

// What people put in a column that the program ignores.
table Remark    | cell: Str {
  blank         | ""
  word          | "Acme"
  quoted_comma  | `"Acme, Perth"`
  doubled_quote | `""""`
  two_lines     | "\"Acme\nPerth\""
  with_crlf     | "\"Acme\r\n\""
  with_cr       | "\"\rPerth\""
  ditto         | `"`
  unclosed      | `"Acme`
  inches        | `5"`
}

// Returns a catalog with a column of remarks, the first of which is its heading. The struts are
// numbered from 1.
fn with_remarks(remarks: [Remark], is_first_column: Bool, line_ending: Str) -> Text {
  var text = ""
  for i, remark in remarks {
    row: Text = if i == 0 { catalog_csv.lines()[0] } else { "{i},485,285,400,520,18,30" }
    text += if is_first_column { "{remark.cell},{row}" } else { "{row},{remark.cell}" }
    text += line_ending
  }

  text
}

test "no row of an accepted catalog is lost" {
  remarks = [each(Remark.all), each(Remark.all), each(Remark.all), :word]
  struts = parse(with_remarks(remarks, each(false, true), each("\n", "\r\n"))) catch _ { return }
  expect struts.map(strut => "{strut.name}") == ["1", "2", "3"]
}

fn line_break(line: Int) -> Text { "a quoted cell holds a line break, on line {line}" }

test "the first cell with a line break is refused, by the line on which it begins" {
  valid = Remark.all.filter(remark => remark is not :ditto | :unclosed | :inches)
  remarks = [each(valid), each(valid), each(valid)]
  first = remarks.find_where(remark => remark is :two_lines | :with_crlf | :with_cr)
  text = with_remarks(remarks, each(false, true), each("\n", "\r\n"))
  expect complaint(text) == (first.map(at => line_break(at + 1)) else "accepted")
  expect complaint("\u{feff}\n\r\n{text}") == (first.map(at => line_break(at + 3)) else "accepted")
}

test "a line break is named even if what it swallowed isn't valid CSV" {
  later = each(Remark.quoted_comma, :doubled_quote, :ditto, :unclosed, :inches)
  text = with_remarks([:word, :ditto, later, :ditto], each(false, true), "\n")
  expect complaint(text) == line_break(2)
}

test "other stray quotes keep their own messages" {
  expect complaint(with_remarks([:word, :ditto], false, "\n")) == "a quote isn't closed, on line 2"
  expect complaint(with_remarks([:word, :inches, :inches], false, "\n"))
    .starts_with("an unquoted cell contains a quote, on line 2")
}
