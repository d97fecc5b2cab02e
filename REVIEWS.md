# Reviews

## 2027-01-07, at b9a48d3

**No bug found.** All of this was tried on the built server.

- **Rules.** 723 random histories of migrations, retirements, writes, batches, filters and kills
  agreed with a model written for this review, in every served version and in each migration and
  step that a refusal named. So did 16 cursors read in turn in one session.
- **Input.** Odd numbers, texts, keys, types and tokens, repeated members, and requests cut short or
  sent without waiting. Lines of up to 4 MiB, with 300,000 members or as deeply nested, took under
  a second.
- **Races and restarts.** Inserts and puts raced for the same keys. No confirmed batch was lost or
  half done in 29 restarts while busy, nine of them during a rewrite of the log.
- **Size.** Servers of 64 to 256 MB opened again after their largest batches, and those of 256 MB
  after being filled. A scan of 500,000 rows across 2,090 migrations took under 4 s, and held up
  nobody.
- **Files.** The log cut short, damaged, replaced while in use and unable to grow, and the folder
  reached through a link and opened twice.

### For the owner to decide

Each of these is named in the documents or looks deliberate, but could hurt a user.

1. **A put keeps the old record's hidden values** (the open question in NOTES.md). Version 2 splits
   `name` into `first` and `last`, and 3 drops `last`. Over `{"name":"Ann Lee"}`, version 3 puts
   `{"first":"Bo"}`, and version 1 reads `"Bo Lee"`. Likewise an old version's put leaves Bo with
   Ann's `email`. Rule 1 asks for this, but an importer may expect a whole new record.
2. **`"fill":null` is taken as no fill, without a word.** Drop `plan`, a `text(10)?` whose default
   is `"free"`, with `"fill":null`. The older version then sees `"free"` in newer inserts, and not
   null. A fill can't be corrected, there's no way to ask for null, and only a comment in
   src/migrations.stet says so.
3. **An accepted fill can block every newer insert.** Split `name`, a `text(10)`, at a space, and
   drop `last` with the fill `"(no value)"`. Every insert by version 3 gets `unfaithful` with
   `migration` 2, even of `{"first":""}`, until version 1 is retired. So does a fill that has the
   separator of a split further back.
4. **Anyone who can connect can starve the others with filters.** On a 256 MB server with ten rows of
   400 KB, the 16th session of the largest filters was reset. Another client's `fetch` then waited
   30 s and got `unavailable`. It recovered once those sessions closed. README.md says twenty.
5. **A log that's cut short after a kill opens with rows missing.** Cut in half, it served 92 of 200
   confirmed rows, and logged only that 101 bytes were removed. After a clean stop, the same cut
   exits with code 4. And when the folder was swapped for a copy while in use, one more put was
   confirmed before writes were refused, and the copy didn't have it. Both are the store's doing.
6. **A dropped column's values stay on disk,** even after its versions are retired and the row is
   replaced by a put. That matters if it was dropped to be rid of private data.
7. **Wrong tokens from a local address aren't slowed.** One client made 5,700 guesses a second.

Harmless, but not as written: `close` and `forget` still work in a retired session, where NOTES.md
says that it gets `retired`. Before `hello`, they and `fetch` get `no_cursor` or `no_filter`, and not
`no_version`.
