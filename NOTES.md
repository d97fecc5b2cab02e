# Notes

## Open questions
- **Is a wide value allowed while an older version can't hold it?** The spec doesn't say which
  versions a write has to be faithful to. Here it's all that are still served, so an old program
  never meets a row that it can't read. A widened column's new room can therefore only be used
  after the administrator retires the versions before the widening. The spec has no retirement, and
  it was added for this.
- **Who may read and write rows?** The spec only names an administrator. Migrating and retiring need
  a token, and anyone who can connect may use every row.

## Rules that must always hold
1. My update never erases a column that I can't see, whether it's newer or older than my version.
2. If I read a row and write it back unchanged, that's accepted, and the row stays identical in
   every version.
3. What I write is what I read back, and every version that's served can read it too. Otherwise my
   write is refused, changes nothing, and I'm told which migration is responsible.
4. My filter picks the rows that I'd pick from what my version shows, whatever is migrated after I
   prepare it.
5. My cursor keeps the same columns until it closes.
6. Only an administrator can migrate or retire, and a version never changes once it's registered.
7. A write that was confirmed survives a crash.
