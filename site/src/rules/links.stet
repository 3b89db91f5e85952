// Which islands the usable bridges join together.
import ./survey { Survey }
import ./village { Village }

// A usable bridge, and the islands at its ends.
pub data Link { bridge: Int, from: Int, to: Int }

pub fn usable_links(village: Village, found: Survey) -> List<Link> {
  claim every link: Link {
    result.has(link) == any i, bridge in village.bridges {
      found.spans[i].is_usable()
        and link == Link { bridge: i, from: bridge.from.island, to: bridge.to.island }
    }
  }

  var links = List<Link>()
  for i, bridge in village.bridges {
    if found.spans[i].is_usable() {
      links.push(Link { bridge: i, from: bridge.from.island, to: bridge.to.island })
    }
  }

  links
}

// The islands that one can walk to from any of `starts`.
pub fn reached(links: [Link], starts: [Bool]) -> List<Bool> {
  claim result.size == starts.size and every i, is_start in starts { result[i] or not is_start }
  claim every link in links { result[link.from] == result[link.to] }

  var found: List<Bool> = starts
  while links.first_where(link => found[link.from] != found[link.to]) is some(link) {
    found[link.from] = true
    found[link.to] = true
  }

  found
}
