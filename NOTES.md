# Notes

## Open questions about the spec
None.

## Rules that must always hold
1. Each natural key has exactly one surrogate, even when two partitions meet it at the same moment,
   and no two keys share one.
2. A loaded sale's surrogates never change, and go on naming the customer and product that it named.
3. When the real member arrives, it fills its placeholder in place: the surrogate is kept, no version
   row is added, only the attributes change, and the member is marked complete.
4. Keys that differ only in surrounding spaces or letter case are the same key.
5. No sale is lost or counted twice. None has to wait for its customer or product.
6. A load is saved whole or not at all, even if it's killed or another load runs beside it.
7. No member loses a version, or becomes a placeholder again. A late feed may move a version's start,
   split it or change its number.
8. A damaged warehouse is refused, and never replaced.
9. The same dated feeds give each member the same history in any order, and loading one again changes
   nothing.
10. On any date, exactly one version of each member is in force.
11. Each sale counts once in any totals, so the rows add up to the whole of `show sales`.
12. A stub never adds a version, or makes a member complete.
13. The real row keeps the surrogate that the stub gave.
14. A load never saves over anything but the warehouse that it read. README.md gives the one limit.
15. Once a load has exited with 0, no other load loses its sales.
16. A file that's cut off inside a line loads nothing.

## Other rules
- Surrogates count from 1 in each dimension, with no gaps. Which new key gets which number depends on
  the race. Sales are kept in the order of the command line's files.
- All of a member's versions share its surrogate, so a sale points to a member and not to a version.
- A key is stored and shown in its normalised form. Case follows Unicode's full folding, so "Straße"
  is "STRASSE", and i, I, ı and İ are one letter. Inner spaces, leading zeros and how an accent is
  encoded all count.
- A saved key is normalised again when it's read. If that would give two members one key, the member
  that already has it keeps it, or else the earlier one gets it. The other keeps its old key, its
  surrogate and its sales, but no row can name it, so a file with one of those sales is refused.
- A blank key or sale id is a bad row. One bad row refuses the whole load.
- A sale's id is trimmed, its case counts, and it's unique across partitions. A sale that's the same as
  a loaded one is skipped, and a different sale with a loaded id is a bad row.
- A feed says what its members are now, or with `--as-of`, what they were on that date. It may repeat a
  member, but two rows that disagree about one are bad. It says nothing of members that it leaves out.
- A stub is a feed's row whose three attribute cells are empty, or hold only the spaces that keys
  ignore. Like a sale, it only names its member, which gets a placeholder if its key is new.
- A stub for a complete member is accepted and changes nothing, so a feed can't blank all three of a
  member's attributes.
- A feed may repeat a stub, however it's spaced, but a stub and a real row for one member disagree.
- A stub's date isn't remembered, and a stub clashes with no other load's row, earlier or later. So
  even an undated stub is accepted for a member that has dated rows.
- Blank versions that were saved before there were stubs stay, and count as real rows.
- A member's versions are what its feeds said, in date order. Neighbours with the same attributes are
  one version, which starts on the earliest of their dates. Only the last is `complete`.
- A version is in force until the next one starts, and the first also covers all earlier dates.
- Undated versions come before all dated feeds. The last of them is the first version in force, and
  keeps its number. The others are in force on no date, so history and totals leave them out.
- A real dated row is bad if it disagrees with a loaded one for that member and date, so a wrong one
  can't be corrected. A real undated row is bad if its member has a real dated one, even if it agrees.
- `--as-of` needs a feed, though that may have no rows. It has no effect on the load's sales.
- A real row's attributes are stored exactly as written, even if they're "Unknown" or some are blank.
- Files are UTF-8, with a header. Columns are found by name in any case, and extra ones are ignored.
  Only a needed column has to have a name of its own. Each row has as many cells as the header.
- A feed's row that names all four columns is bad even if a name is in an ignored column, comes twice
  or follows a byte-order mark. A member that such a row made under older rules stays.
- A line ends with LF or CR LF, and not with a CR alone. A last line with no ending is reported before
  any other fault in its file, even if that isn't UTF-8, since a cut may fall inside a letter.
- A date is YYYY-MM-DD. A quantity is whole. An amount is never rounded, so 1.505 is refused, but
  1.500 is 1.50 and 1e2 is 100.00. Both may be zero or negative, as for a return.
- A summary compares the warehouse before and after. So a placeholder that's made and filled in the
  same load counts as new, and not as filled. `changed` counts members that were complete, and gained a
  version or had the `from` of one move. A first version has no `from` to move.
- Totals put each sale under the attributes in force on its date, compared exactly as stored. So a
  real member's "Unknown" shares a row with a placeholder's, and only `waiting` tells them apart.
- The fields of `--by` are in lower case, with no spaces around them. With no sales, `totals` prints
  just its header.
- A load waits for any other load of the same warehouse. `show` and `totals` don't wait, and print
  what was last saved.
- A warehouse has changed under a load if its path leads to another folder, even one that holds the
  same, or if its file has other bytes. So a load that's still waiting its turn when the folder is
  replaced is refused too. Touching or backing up the file is no change.
- A warehouse that the first release saved has no checksum. It's still read, and the next load adds
  one.
- A warehouse that was saved before versions had dates is still read. After its next load, those
  earlier releases report it as damaged, and leave it alone.
