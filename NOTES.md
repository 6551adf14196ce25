# Notes

## Open questions
- **Where do the phones hang?** The spec doesn't say. Here they are all in one rack, which is a node
  of its own. The hosts plan, and the rack accepts or refuses each plan whole, since two nodes on a
  lossy network can't hand over two phones at the same instant. Hosts may crash. The rack doesn't.
- **What is a test that fails once on a good phone, and then passes?** It could be a flaky app or a
  flaky phone. It's reported apart, as inconclusive, and isn't a pass.
- **What if there is no "elsewhere"?** A failure on the only phone that fits is retried on that
  phone, after its known good test. So a rare phone that fails now and then, but passes the known
  good test twice, is mistaken for an app failure.

## Rules that must always hold
1. A test gets all of the phones that it needs, or holds none.
2. No phone runs two tests at once.
3. A phone that was interrupted is reset before anything else runs on it.
4. A phone is withdrawn only after it fails the known good test.
5. A combination that didn't run and pass is never reported as a pass.
6. The app is blamed only for a failure that happened twice, on phones that then passed the known
   good test.
7. Shifting waiting tests to free a rare phone never costs one of them its place.
