// Addresses whose host is an IP number.

import ./helpers { flags, sentence, title }

test "an address at an IP number comes back as it was written" {
  heading = "log in at 192.0.2.1/admin or 192.0.2.1?page=one now"
  expect title(heading) == "Log in at 192.0.2.1/admin or 192.0.2.1?page=one Now"
  expect flags(heading) == ""
  expect sentence("open 192.0.2.1:8000/Docs, then wait") == "Open 192.0.2.1:8000/Docs, then wait"
  expect flags("open 192.0.2.1:8000/Docs, then wait", :sentence) == ""
}

expect title("192.0.2.1: the version 1.2.3/beta") == "192.0.2.1: The Version 1.2.3/Beta"
expect flags("192.0.2.1: the version 1.2.3/beta") == ""
