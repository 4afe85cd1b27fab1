# Notes

## Open questions about the spec
- **Do any two of your keys differ only in ı and i?** Keys ignore case, and "KIR" is the capital form
  of both "kır" and "kir", so all three are one member, as "Maße" and "Masse" are. Keeping them apart
  would give "Yıldız" and "YILDIZ" two surrogates, unless the loader were told each key's language.
- **What happens when a complete member arrives again with other attributes?** The spec speaks of
  versions, but also gives each natural key exactly one surrogate. So a change opens a new version
  row under the *same* surrogate, and a sale points to a member, not to one version of it. A
  warehouse that wants a surrogate for each version would have to give up rule 1.
- **What identifies a fact?** The spec doesn't say. Here each sale has an id, so that a load can be
  run again after a crash without counting anything twice. Ids have to be unique across partitions.
- **Could a partition be loaded while it's still being written?** A last line needs no line ending, as
  CSV allows. So a file that's cut off inside its last amount loads 12.50 as 1.00, and that sale can
  never be corrected. Requiring the line ending would catch this, and refuse some valid files.
- **Could feeds be loaded out of order?** They have no dates, so an old feed that's loaded after a newer
  one opens new versions with the old attributes. Refusing it would need a date in each feed.

## Rules that must always hold
1. Each natural key has exactly one surrogate, even when two partitions meet it at the same moment,
   and no two keys share one.
2. A loaded sale's surrogates never change, and go on naming the customer and product that it named.
3. When the real member arrives, it fills its placeholder in place: the surrogate is kept, no version
   row is added, only the attributes change, and the member is marked complete.
4. Keys that differ only in surrounding spaces or letter case are the same key.
5. No sale is lost or counted twice. None has to wait for its customer or product.
6. A load is saved whole or not at all, even if it's killed or another load runs beside it.
7. No member loses a version, or becomes a placeholder again.
8. A damaged warehouse is refused, and never replaced.

## Other rules
- Surrogates count from 1 in each dimension, with no gaps. Which new key gets which number depends on
  the race. Sales are kept in the order of the command line's files.
- A key is stored and shown in its normalised form. Case follows Unicode's full folding, so "Straße"
  is "STRASSE", and i, I, ı and İ are one letter. Inner spaces, leading zeros and how an accent is
  encoded all count.
- A saved key is normalised again when it's read. If that would give two members one key, the member
  that already has it keeps it, or else the earlier one gets it. The other keeps its old key, its
  surrogate and its sales, but no row can name it, so a file with one of those sales is refused.
- A blank key or sale id is a bad row. One bad row refuses the whole load.
- A sale's id is trimmed, and its case counts. A sale that's the same as a loaded one is skipped, and
  a different sale with a loaded id is a bad row.
- A feed says what its members are now. It may repeat a member, but two rows that disagree about one
  are bad. Members that it leaves out stay as they are.
- Attributes are stored exactly as written, even if they're blank or "Unknown".
- Files are UTF-8, with a header. Columns are found by name in any case, and extra ones are ignored.
  Only a needed column has to have a name of its own. Each row has as many cells as the header.
- A date is YYYY-MM-DD. A quantity is whole. An amount is never rounded, so 1.505 is refused, but
  1.500 is 1.50 and 1e2 is 100.00. Both may be zero or negative, as for a return.
- A summary compares the warehouse before and after. So a placeholder that's made and filled in the
  same load counts as new, and not as filled.
- A load waits for any other load of the same warehouse. `show` doesn't wait, and prints what was last
  saved.
- A warehouse that the first release saved has no checksum. It's still read, and the next load adds
  one. The first release reports it as damaged after that.
