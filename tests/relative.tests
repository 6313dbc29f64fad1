// The standard library's `url.resolve`, which the package doesn't call, judges these links too.
import linkparts { Link }
import url

test "a link takes the shortest form that works" {
  (page, target, reference) = each(
    ("/docs/guide/a", "/docs/guide/b", "b"),
    ("/docs/guide/a", "/docs/guide/", "."),
    ("/docs/guide/a", "/docs/", ".."),
    ("/docs/guide/a", "/docs/guide", "../guide"),
    ("/docs/guide/a", "/docs/api/b", "../api/b"),
    ("/docs/guide/a", "/about", "/about"),
    ("/docs/guide/a", "/", "/"),
    ("/docs/guide", "/docs/guide/", "guide/"),
    ("/a/b/c", "/a/d", "../d"),
    ("/docs/a", "/docs/a:b", "./a:b"),
    ("/a", "/a:b", "/a:b"),
    ("/docs/a", "/docs//b", ".//b"),
    ("/a/b/c", "//evil.test", "/.//evil.test"),
    ("/a?q#x", "/a?q", ""),
    ("/a?q", "/a?q#", "#"),
    ("/a?q", "/a?r#x", "?r#x"),
    ("/a?q", "/a?", "?"),
    ("/a?q", "/a", "a"),
    ("/a/?q", "/a/#x", ".#x"),
    ("/%7Ea/b", "/~a/c", "/~a/c"),
  )

  expect Link.parse("https://h{target}").relative_to(Link.parse("https://h{page}")) == reference
}

test "a link names the host or the scheme only if it differs" {
  (target, reference) = each(
    ("https://H:443/b", "b"),
    ("https://other/a", "//other/a"),
    ("https://h:8443/a", "//h:8443/a"),
    ("https://ann@h/a", "//ann@h/a"),
    ("http://h/a", "http://h/a"),
  )

  expect Link.parse(target).relative_to(Link.parse("https://h/a")) == reference
}

// Returns every text that's made of at most so many pieces.
fn all_texts(pieces: [Str], most: Int) -> List<Text> {
  var texts: List<Text> = [""]
  for _ in 0..most {
    texts = [Text("")].list() + texts.flat_map(text => pieces.map(piece => text + piece))
  }

  texts
}

test "every link between small addresses resolves to exactly its target" {
  paths = all_texts(["/a", "/", "/a:b"], 3)
  links = paths.flat_map(path => ["", "?", "?q#f"].map(end => Link.parse("https://h{path}{end}")))
  for page in links {
    for target in links {
      expect url.resolve(page.text(), target.relative_to(page)) == target.text()
      expect page.follow(target.relative_to(page)) == target
    }
  }
}

test "no short reference beats the one that's chosen" {
  page = Link.parse("https://a" + each("/", "/a?a", "/a/", "/aaa/a/a?", "//a/", "/aaaa/:"))
  for reference in all_texts(["a", ".", "..", "/", ":", "?"], 5) {
    reached = url.resolve(page.text(), reference) else continue
    target = Link.parse(reached) catch :missing_host { continue }
    if target.text() == reached { expect target.relative_to(page).size <= reference.size }
  }
}

table Site | address: Str {
  home     | "https://h"
  port     | "https://h:8443"
  user     | "https://ann:pw@h"
  plain    | "http://h"
  custom   | "app://h"
}

data Recipe { site: Site, path: Text, segments: List<Text>, value: Text?, anchor: Text? }

fn build(recipe: Recipe, folder: Str) -> Link {
  var link = Link.parse("{recipe.site.address}/{folder}/{recipe.path}").segments(recipe.segments)
  if recipe.anchor is some(anchor) { link = link.fragment(anchor) }
  link.set("k", recipe.value)
}

test "a link between built addresses resolves to exactly its target" (
  from: Recipe,
  to: Recipe,
  folder: Text,
) {
  (page, target) = (build(from, folder), build(to, folder)) catch _ { return }
  expect url.resolve(page.text(), target.relative_to(page)) == target.text()
  expect page.follow(target.relative_to(page)) == target
}

test "a link between unusual addresses is followed to its target" {
  sites = ["https://h", "https://@[::A]:0", "app://H", "app://web.1:443", "app://db,10.0.0.2"]
  ends = ["", `/[a]/%7e/ :`, "/%FF/..%2F?%&[#%#", "//?", "/a/...#"]
  links = sites.flat_map(site => ends.map(end => Link.parse(site + end)))
  for page in links {
    for target in links { expect page.follow(target.relative_to(page)) == target }
  }
}
