# Notes

## Open questions about the spec
None.

## Rules that must always hold
1. Each natural key has exactly one surrogate, even when two partitions meet it at the same moment,
   and no two keys share one.
2. A loaded sale's surrogates never change, and go on naming the customer and product that it named.
3. A real row fills its placeholder in place, whether a sale or a stub made that: the surrogate is kept,
   no version row is added, only the attributes change, and the member is marked complete.
4. A stub never adds a version, or makes a member complete.
5. Keys that differ only in surrounding spaces or letter case are the same key.
6. No sale is counted twice, or lost by its own load or any other. None has to wait for its customer or
   product.
7. A load is saved whole or not at all, even if it's killed or another load runs beside it. A file
   that's cut off inside a line loads nothing.
8. A load never saves over anything but the warehouse that it read, and a damaged one is refused.
   README.md gives the one limit.
9. No member loses a version, or becomes a placeholder again. A late feed may move a version's start,
   split it or change its number.
10. The same dated feeds give each member the same history in any order, and loading one again changes
    nothing.
11. On any date, exactly one version of each member is in force.
12. Each sale counts once in any totals, so the rows add up to the whole of `show sales`.

## Other rules
Keys and sales:
- Surrogates count from 1 in each dimension, with no gaps. Which new key gets which number depends on
  the race. Sales are kept in the order of the command line's files.
- A key is stored and shown in its normalised form. Case follows Unicode's full folding, so "Straße"
  is "STRASSE". Inner spaces and leading zeros count.
- A saved key is normalised again when it's read. If that would give two members one key, the member
  that already has it keeps it, or else the earlier one gets it. The other keeps its old key.
- A sale's id is trimmed. A blank id or key is a bad row.
- A date is YYYY-MM-DD. A quantity is whole. An amount is never rounded, so 1.505 is refused, but
  1.500 is 1.50 and 1e2 is 100.00. Both may be zero or negative, as for a return.

Files:
- Files are UTF-8, with a header. Columns are found by name in any case, and extra ones are ignored.
  Only a needed column has to have a name of its own. Each row has as many cells as the header.
- A line ends with LF or CR LF, and not with a CR alone. A last line with no ending is reported before
  any other fault in its file.
- A feed's row that names all four columns is bad even if a name is in an ignored column, comes twice
  or follows a byte-order mark.

Feeds and versions:
- A feed may repeat a row, or a stub however it's spaced. It says nothing of members that it leaves out.
- A real row's attributes are stored exactly as written, even if some are blank.
- A stub's spaces are those that keys ignore. Its date isn't remembered, so it clashes with no other
  load's row, even if it's undated and its member has dated rows.
- Undated versions come before all dated ones, and keep their numbers. Neighbours with the same
  attributes are one version, which starts on the earliest of their dates. Only the last is `complete`.
- `--as-of` needs a feed, though that may have no rows. It has no effect on the load's sales.

What's printed:
- A summary compares the warehouse before and after. So a placeholder that's made and filled in the
  same load counts as new, and not as filled. `changed` counts members that were complete, and gained a
  version or had the `from` of one move. A first version has no `from` to move.
- Totals compare attributes exactly as stored. So a real member's "Unknown" shares a row with a
  placeholder's, and only `waiting` tells them apart.
- The fields of `--by` are in lower case, with no spaces around them. With no sales, `totals` prints
  just its header.

Runs at the same time:
- `show` and `totals` don't wait for a load, and print what was last saved.
- A warehouse has been replaced if its path leads to another folder, even one that holds the same, or
  if its file has other bytes. So a load that's still waiting its turn when the folder is replaced is
  refused too. Touching or backing up the file is no change.
