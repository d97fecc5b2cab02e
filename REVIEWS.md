# Reviews

## 2027-01-07, at b9a48d3

**No bug found.** All of this was tried on the built server.

- **Rules.** 723 random histories of migrations, retirements, writes, batches, filters and kills
  agreed with a model written for this review, in every served version and in each migration and
  step that a refusal named. So did 16 cursors read in turn in one session.
- **Input.** Odd numbers, texts, keys, types and tokens, repeated members, and requests cut short or
  sent without waiting. Lines of up to 4 MiB, with 300,000 members or as deeply nested, took under
  a second.
- **Races and restarts.** Inserts and puts raced for the same keys. No confirmed batch was lost or
  half done in 29 restarts while busy, nine of them during a rewrite of the log.
- **Size.** Servers of 64 to 256 MB opened again after their largest batches, and those of 256 MB
  after being filled. A scan of 500,000 rows across 2,090 migrations took under 4 s, and held up
  nobody.
- **Files.** The log cut short, damaged, replaced while in use and unable to grow, and the folder
  reached through a link and opened twice.

### For the owner to decide

Each of these is named in the documents or looks deliberate, but could hurt a user.

1. **A put keeps the old record's hidden values** (the open question in NOTES.md). Version 2 splits
   `name` into `first` and `last`, and 3 drops `last`. Over `{"name":"Ann Lee"}`, version 3 puts
   `{"first":"Bo"}`, and version 1 reads `"Bo Lee"`. Likewise an old version's put leaves Bo with
   Ann's `email`. Rule 1 asks for this, but an importer may expect a whole new record.
2. **`"fill":null` is taken as no fill, without a word.** Drop `plan`, a `text(10)?` whose default
   is `"free"`, with `"fill":null`. The older version then sees `"free"` in newer inserts, and not
   null. A fill can't be corrected, there's no way to ask for null, and only a comment in
   src/migrations.stet says so.
3. **An accepted fill can block every newer insert.** Split `name`, a `text(10)`, at a space, and
   drop `last` with the fill `"(no value)"`. Every insert by version 3 gets `unfaithful` with
   `migration` 2, even of `{"first":""}`, until version 1 is retired. So does a fill that has the
   separator of a split further back.
4. **Anyone who can connect can starve the others with filters.** On a 256 MB server with ten rows of
   400 KB, the 16th session of the largest filters was reset. Another client's `fetch` then waited
   30 s and got `unavailable`. It recovered once those sessions closed. README.md says twenty.
5. **A log that's cut short after a kill opens with rows missing.** Cut in half, it served 92 of 200
   confirmed rows, and logged only that 101 bytes were removed. After a clean stop, the same cut
   exits with code 4. And when the folder was swapped for a copy while in use, one more put was
   confirmed before writes were refused, and the copy didn't have it. Both are the store's doing.
6. **A dropped column's values stay on disk,** even after its versions are retired and the row is
   replaced by a put. That matters if it was dropped to be rid of private data.
7. **Wrong tokens from a local address aren't slowed.** One client made 5,700 guesses a second.

Harmless, but not as written: `close` and `forget` still work in a retired session, where NOTES.md
says that it gets `retired`. Before `hello`, they and `fetch` get `no_cursor` or `no_filter`, and not
`no_version`.

## 2027-01-07, at 400c2ac

**One bug found.** It's about disk space. I saw no wrong answer and no lost write. This review looked
where the one above didn't, and all of it was tried on the built server.

### Bug: repeated batches of large rows take hundreds of times the rows' size on disk

**Input.** Create `t` with `n`, an `int64` with default 0, and `c0` to `c9`, each a `text(4096)`. Put
400 rows, `k0` to `k399`, with every text full. That's 16 MB of rows, and 15 MB on disk. Then, from
one client that waits for each reply, send 1,000 batches. Each has 100 steps like
`{"op":"increment","table":"t","key":"k7","column":"n","by":1}`, on different keys drawn at random.

**The right answer.** The data folder stays within a small multiple of the rows, which never grow.
`stet doc STORE` says to allow twelve times their size if they're rewritten without a pause. README.md
allows such batches, and gives an owner no reason to allow more.

**What it did.** Every batch was confirmed, and after 27 s the folder had 7.6 GB, in `state.0` and
`state.1`. It went back to 15 MB about 35 s after the last batch. In another run it had 16 GB after
2,307 batches, and was still growing when I stopped.

- A slow pace does it too. An importer that put 100 of those rows once a second took the folder to
  3.1 GB in eight minutes. It grew steadily for the last six, and hadn't shrunk 80 s after the end.
- It takes batches of over about 1 MB of rows. With 16 MB of rows and 10 s of batches, the folder
  peaked at 163 MB if each row had 8 KB, and at 3.3 GB if each had 12 KB. With 100 clients that each
  wrote one 40 KB row at a time, it peaked at 106 MB.
- With each file limited to 1 GB, to stand for a small disk, the batches got `unavailable` after 4 s.
  Retried once a second, they were accepted again about 55 s later. In a run with 80 MB of rows and
  faster retries, none was accepted in the remaining 95 s. Small writes still worked in the first
  run, and weren't tried in the second.

### What else was tried

- **Upgrades.** 60 random folders went from the builds at 7af3fa5, d10922b or ab04bbe to this one,
  back, and forward again. Every served version read the same rows, and putting each one back changed
  nothing.
- **Stopping.** Over 40 stops by SIGTERM or SIGINT, with eight busy clients, the writes that were saved
  were just those that had been confirmed.
- **Connections.** Half-closed, idle for ten minutes, trickling, over the limit on their number, and
  2,000 at once. Blank lines, CRLF, a byte order mark, and lines of exactly 4 MiB and more.
- **Tokens** in `ADMIN_TOKEN` with spaces, commas, colons, quotes or JSON. None let a part of it sign in.
- **A full server** still took deletes, a retirement and updates that added nothing, and took new rows
  again after the deletes. It refuses migrations until then.
- **Size.** 50,000 tables, 10,000 migrations of one table, a batch that stored 330 MB, and 12 scans of
  1.5 million rows at once beside two writers.

### For the owner to decide

These go on from the seven above, which are still open.

8. **Scans beside writes can fill a server whose rows take under half of its memory.** With 2.5
   million small rows in 101 MB of 256, 30 clients scanned with a filter of 32 conditions, and two
   sent batches of increments. In 40 s, 402 of 11,203 batches got `unavailable`, and 29 scans got it
   and were cut off. With 1.5 million rows and 12 clients, nothing was refused.
9. **A client that closes its sending side doesn't get its turn.** On a 256 MB server with one row of
   100 null `text(4096)?` columns, 20 clients each sent a batch of three gets and a put, and then
   closed that side, as `nc -N` does. Fourteen got "the server is full" at once, and nothing of theirs
   was saved. With that side left open, all of 500 were answered. NOTES.md only tells of a refusal
   after 30 to 60 seconds. It's the listener's doing.
