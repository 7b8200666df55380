// Finds the links in a chain whose deeds were recorded out of order.
import ./records { Deed }

// Two neighbors in a chain. `first` conveys to a grantor of `second`.
pub data Link { first: Deed, second: Deed }

// Returns the links whose first deed was recorded on a later day than their second, in the chain's
// order.
pub fn links_in(chain: [Deed]) -> List<Link> {
  claim are_out_of_order(result, chain)

  var links = List<Link>()
  for i in 1..chain.size {
    if chain[i - 1].recorded > chain[i].recorded {
      links.push(Link { first: chain[i - 1], second: chain[i] })
    }
  }

  links
}

// A link of the chain is listed exactly when its first deed is the later, and nothing else is
// listed.
pub spec fn are_out_of_order(links: [Link], chain: [Deed]) -> Bool {
  opaque
  (every i in 1..chain.size {
    (any link in links { link.first == chain[i - 1] and link.second == chain[i] })
      == (chain[i - 1].recorded > chain[i].recorded)
  })
    and every link in links {
      any i in 1..chain.size { link.first == chain[i - 1] and link.second == chain[i] }
    }
}
