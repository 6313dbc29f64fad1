import linkparts { Link }

const sample = "https://h:8443/a+b/tea%2Fcake/%2541/?q=a+b%2B&flag&&e=&p=100%#"

test "a link has a scheme, a host and maybe a port" {
  (address, scheme, host, port) = each(
    (sample, "https", "h", some(8443)),
    ("https://h:443", "https", "h", none),
    ("HTTP://ann:80@H:0443", "http", "h", some(443)),
    ("https://ann:8@h", "https", "h", none),
    ("https://[::80]", "https", "[::80]", none),
    ("https://[::1]:0", "https", "[::1]", some(0)),
    ("ipfs://QmHash:443", "ipfs", "QmHash", some(443)),
  )

  link = Link.parse(address)
  expect link.scheme() == scheme and link.host() == host
  expect link.port().map(number => Int(number)) == port
}
