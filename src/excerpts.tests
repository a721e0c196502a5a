import unicode
import ./records { Need }

test "an excerpt has each value as it was, quoted only where that's needed" {
  text = "\u{feff} a ,\"b\"\r\n\"one\", =1 \r\n\r\n , \r\nskipped,\r\n\"x\r\ny\",\"\"\"q\"\", r\"\r\n,last"
  expect as_csv(text, [0, 2, 3]) == " a ,b\none, =1 \n\"x\r\ny\",\"\"\"q\"\", r\"\n,last\n"
  expect as_csv(text, []) == " a ,b\n"
}

test "an excerpt counts records as reading does, whatever they hold" (rows: List<(Text, Text)>) {
  quoted = rows.map(((a, b)) => "\"{a.replace("\"", "\"\"")}\",\"{b.replace("\"", "\"\"")}\"\r\n")
  text = "a,b\r\n" + quoted.join("")
  need = Need { column: "a", kind: :id }
  ids = records.read(text, Set.of([need]), :year_first).coded(need)
  filled = rows.filter(((a, b)) => not a.is_blank() or not b.is_blank())
  expect ids.codes.size == filled.size
  for at, (a, b) in filled {
    expect csv.rows(as_csv(text, [at]), ',') == [["a", "b"], [a, b]]
    expect ids.spelling(at) == unicode.trim(a)
  }
}
