# Notes

## Open questions about the spec
- **What happens when a complete member arrives again with other attributes?** The spec speaks of
  versions, but also gives each natural key exactly one surrogate. So a change opens a new version
  row under the *same* surrogate, and a sale points to a member, not to one version of it. A
  warehouse that wants a surrogate for each version would have to give up rule 1.
- **What identifies a fact?** The spec doesn't say. Here each sale has an id, so that a load can be
  run again after a crash without counting anything twice.

## Rules that must always hold
1. Each natural key has exactly one surrogate, even when two partitions meet it at the same moment,
   and no two keys share one.
2. A loaded sale's surrogates never change, and go on naming the customer and product that it named.
3. When the real member arrives, it fills its placeholder in place: the surrogate is kept, no version
   row is added, only the attributes change, and the member is marked complete.
4. Keys that differ only in surrounding spaces or letter case are the same key.
5. No sale is lost or counted twice. None has to wait for its customer or product.
6. A load is saved whole or not at all, even if it's killed or another load runs beside it.
