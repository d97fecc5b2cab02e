# Notes

## Rules that must always hold
1. My update or put never erases a column that I can't see, whether it's newer or older than my
   version. If I write a split column's whole, that sets both parts, and may make the second null. I
   saw that part inside the whole, so it isn't erasure.
2. If I read a row and write it back unchanged, by an update or a put, that's accepted, and the row
   stays identical in every version.
3. What I write is what I read back, and every version that's served can read it too. Otherwise my
   write is refused, and I'm told which migration is responsible. A refused write or migration changes
   nothing.
4. My filter picks the rows that I'd pick from what my version shows, whatever is migrated after I
   prepare it.
5. My cursor keeps the same columns until it closes. It never gives a key twice, and never skips a
   row that my filter picks for the whole scan.
6. Only an administrator can migrate or retire, and a version never changes once it's registered.
7. A crash loses no confirmed write and leaves no batch half done, even while disk space is being won
   back.
8. If a drop is accepted with a fill, null included, every served version that has the column can hold
   that fill in it, and sees it in the rows that newer versions insert. The fill also suits each whole
   that the column was cut from, with every other part empty if it's a first and null if it's a second.
9. My batch happens whole or not at all, in every version, and nobody sees part of it. If it's accepted,
   its results and every version's rows are just as if its steps had run one at a time, with nobody
   else connected.
10. After my put is accepted, I read the same row whether or not the key had one before. Nobody finds
    the key missing while it replaces a row, and of several puts that race for a new key, just one gets
    `"created":true`.
11. However long rows are rewritten, the data folder stays within twelve times their size plus 256 MB.
    A large write may wait for that, but isn't refused for it, and a small one doesn't wait.

## Other rules
- Versions are numbered across all tables, and retiring applies to all of them.
- If several migrations object to a write, the newest is named, so retiring the versions before it
  lets the write through. A value that doesn't fit the writer's own version is a `bad_value`.
- Retiring doesn't wait for sessions. Retiring what's already retired is confirmed, and does nothing.
- A split's parts have the type of the whole, and the second also allows null. Their defaults are the
  parts of its default.
- A column that takes the name of a renamed or dropped one is a different column.
- A cursor isn't a snapshot. Each page shows the rows after its last key as they are then, and once
  it's done it stays done. A page ends early after about 1 MiB of names and texts.
- In a filter, null equals only null, and is neither less nor greater than anything. Texts and keys
  are ordered by their bytes. A compared value has to be of the column's sort, but needn't fit it.
- Filters and cursors belong to their session, and end with it.
- Names have ASCII letters, digits and underscores, and their case matters.
- The server closes a connection after a `bad_request`, a `bad_token`, a line that's too long, or ten
  idle minutes. A request with an unknown member, a fraction or an integer past 64 bits is a
  `bad_request`.
- Smaller writes may go ahead of a large one that waits its turn, and it's judged on the rows as they
  are when that comes. If the server stops first, it gets `unavailable`.
- A put that replaces a row is judged with the hidden values that it keeps, and uses no drop's fill.
  So the same put can be `unfaithful` under a new key and accepted under an old one, or the reverse.
- A batch is judged for `bad_request`, `no_version`, `retired` and its number of steps, in that
  order, before any step runs. Whether there's room for it is judged after they all have, unless
  memory runs out first. Then it gets `unavailable`, even if a later step would have been refused.
- Each write in a batch has to suit every served version as it runs, even if a later step would undo
  it.
- A check's table and conditions are judged before its row, so a mistake in them is never a
  `check_failed`.
- Like an update, an increment gets `no_row` before its column is looked at.
- A check's `where` or `absent` can't be null. In a filter or a check, `"param":null` is no param.
- A client may send several requests without waiting, and gets each reply before the next starts.
