// Tries every ASCII character in every component, against the lists in README.md and NOTES.md.
import linkparts { Link, Template }
import ./helpers { at }

fn spelling(c: u8, also_kept: Str) -> Text {
  if c is 'a'..='z' | 'A'..='Z' | '0'..='9' | '-' | '.' | '_' | '~' or also_kept.has(c) {
    return "{Char(c)}"
  }

  "%" + Int(c).hex(2).upper_ascii()
}

test "a segment and a slot's value keep only unreserved characters" {
  for c in u8(0)..128 {
    (plain, expected) = ("x{Char(c)}", "https://h/x" + spelling(c, ""))
    expect at("").segment(plain).text() == expected
    expect at("").segments([plain]).text() == expected
    expect at("").append(Template.parse(`{a}`).fill("a", plain)).text() == expected
  }
}

test "a template's own text keeps all that a segment can hold" {
  for c in u8(0)..128 {
    if c is '{' | '}' | '?' | '#' | '%' {
      expect Template.parse("x{Char(c)}") fails :malformed_template
    } else {
      expect at("").append(Template.parse("x{Char(c)}")).text()
        == "https://h/x" + spelling(c, "/!$&'()*+,;=:@")
    }
  }
}

test "a query's names and values keep only what no server splits at" {
  for c in u8(0)..128 {
    written = spelling(c, "/?:@")
    expect at("").set("{Char(c)}", "{Char(c)}").text() == "https://h/?{written}={written}"
  }
}

test "a fragment keeps all that it can hold but an apostrophe" {
  for c in u8(0)..128 {
    expect at("").fragment(Char(c)).text() == "https://h/#" + spelling(c, "/?:@!$&()*+,;=")
  }
}
