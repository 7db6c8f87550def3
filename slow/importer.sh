#!/bin/sh
# Adds the package to a new project, whose fetch changes its own state, and runs that. Then it
# runs README.md's first example there. Run it from the top of the package.
#
# The project mustn't have to prove the package's claims again, which takes minutes. It would if a
# `pub fn` had a `proved require`, so such a function is `internal`. And it would be refused if a
# guard in a generic function, such as `get`, needed a claim.
set -eu
package=$(pwd)
work=$(mktemp -d)
trap 'rm -rf "$work"' EXIT

stet new "$work/user" tool empty > /dev/null
cd "$work/user"
stet add "$package" local/loosepages
cat > src/main.stet <<'END'
import local/loosepages { BatchStep, PageId, PagedMap }

fn fetch(pages: Map<PageId, List<u8>>, edit fetched: List<PageId>, id: PageId) -> List<u8> {
  fetched.push(id)
  pages[id]
}

fn main() {
  var map = PagedMap.new(Random.bytes(16)), pages = Map<PageId, List<u8>>()
  var fetched = List<PageId>(), saved = List<u8>()
  changes = map.put("gull", "gray", id => fetch(pages, edit fetched, id))
  for write in changes.writes { pages[write.id] = write.bytes }
  _ = map.remove("tern", id => fetch(pages, edit fetched, id))
  steps = [BatchStep.put("gull", "gray", :if_value("gray")), BatchStep.remove("tern", :if_absent)]
  _ = map.pages_for_batch(steps, id => fetch(pages, edit fetched, id))
  _ = map.batch(steps, id => fetch(pages, edit fetched, id))
  _ = map.get_many(["gull", "tern"], id => fetch(pages, edit fetched, id))
  _ = map.save(bytes => saved = bytes)
  _ = map.clear()
  color = PagedMap.restore(saved).get("gull", id => fetch(pages, edit fetched, id)) else []
  Console.print("{color.utf8_lossy()} {fetched}")
}
END

stet prove --time-limit 60 > report
if grep '^Proved' report; then exit 1; fi
[ "$(stet run src/main.stet)" = "gray [0, 0, 0, 0, 0]" ]

# Prints README.md's first block of this kind.
first_block() {
  awk -v fence="\`\`\`$1" '$0 == fence { inside = 1; next } inside && /^```/ { exit } inside' \
    "$package/README.md"
}

# The second run opens the table that the first one left.
first_block stet > src/main.stet
stet needs --fix > /dev/null
for _ in 1 2; do
  [ "$(stet run src/main.stet)" = "$(first_block text)" ]
done
