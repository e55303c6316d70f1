# Reviews

## 2027-01-09, at be69296

I read the code and ran the built program against local forums. I tried odd links, redirects, huge pauses,
odd TEXTs, linked folders, two runs at once, and a site that closes between runs. I also ran 500 generated
forums, and 600 generated rescues that mix `--exclude`, robots.txt, budgets, kills and deleted files. Two of
those rescues led to bug 2. None of them panicked, went over its budget or requested an excluded address.
Forums of 15,000 topics took under 30 s.

The forum below is that of test/plain_forum.py: `/` links to 16 boards, `/board?b=B`, and each of those to
25 topics, `/topic?t=T`. Each run has `--budget 4000 --pause 0s --resume` unless it says otherwise.

### Bugs, worst first

**1. Topics are given up when their links redirect to addresses of the same pattern.**
- Input: boards link to `/topic?f=B&t=T`, and each of those answers with a 301 to `/topic?f=99&t=T`, which
  shows the topic. That's a forum whose topics have all been moved to an archive.
- Right answer: all 400 topics are saved, in about 820 requests. Each has new text, and SPEC.md spends the
  budget on patterns that keep yielding. NOTES.md says that a pattern of redirects gets its turns by what the
  pages behind them bring. Redirects from `/old?t=T` do save all 400.
- What it did: **saved 2 topics**, stopped after 94 requests with "nothing more was worth a request", and
  exited with 0. The report says "The last 35 in a row had nothing new", though their pages were never fetched.
- Likewise, 1 topic is saved if `?t=T&f=B` redirects to `?f=B&t=T`, and 17 if `/t/T/a_b_c` redirects to
  `/t/T/a-b-c`.
- It also breaks `--resume` when sessions expire. Add a `sid` to each link, and have an unknown `sid` redirect to
  the same address with a fresh one. `--budget 100` saves 82 topics. Let the server forget its codes, and
  resume: it stops after 42 requests, still with 82. Resuming again does nothing, but `--patience 500` saves all 400.

**2. Dropping `--exclude` saves the board that was left out, but none of its topics.**
- Input: topics 360 to 399 are deleted (404). Run with `--exclude b=3`, and then without it.
- Right answer: 360 topics are saved, as they are by one run that excludes nothing. The ticket says
  "Excluding is never final: a later run without that TEXT saves what was left out."
- What it did: the second run requested only robots.txt and `/board?b=3`, and exited with 0. **Not one of the
  board's 25 topics was requested**, even as a sample, with over 3,500 requests to spare. They're skipped as
  "in the abandoned pattern /topic?t=*", so 335 are saved, and a third run changes nothing. With four boards
  left out and then let in, 100 topics are lost.
- It's the same with session codes, or if the last 40 topics say "You can't read this topic." It's also the
  same if board 3 was disallowed and is let in by `--ignore-disallow`, or gave a 500 and gets its second chance.

**3. A file of the user's own makes a whole record count as damaged.**
- Input: run with `--budget 100`, put a file called `20270109-notes.txt` in `pages/`, and resume.
- Right answer: the rescue carries on. NOTES.md says that a run "leaves any files of the user's own alone".
- What it did: exited with 2 and "its rescue's record is damaged", without naming the file. A volunteer would
  start again, and spend the budget twice. Once the file is renamed to `notes.txt`, all 400 topics are saved.

### Gaps for the owner to decide

README.md or NOTES.md names each of these. I tried them, and they can hurt. Unless it says otherwise, the run
exits with 0 and gives no warning.

Lost pages:
- **A cached start page hides a busy spell.** From the 100th request, every page but `/` showed a notice. The
  run ended 41 requests later with 81 of 400 topics, and `--resume` fetched no more.
- **A run of deleted topics hides good ones.** With only topics 50 to 69 left, none was saved, and the run
  ended after 85 requests.
- **A bad first answer spoils the folder.** If `/` shows a notice or a 403 in the first run (which exits
  with 1 for the 403), `--resume` doesn't ask for it again once the site is back.
- **Pages that differ only in `get.php?id=N`, or in a picture named by a long code, are taken for copies.** 399
  of 400 were listed as aliases of one page. Their files are still in `copies/`.
- **A damaged page counts as saved** if its response gave no length and was cut off, or if its file was later
  overwritten with as many zeros.
- **Nothing is saved from a site that sends `deflate` unasked.** The run exits with 1.

Pauses and the budget:
- **A redirect whose body breaks off loses its Retry-After.** It asked for 6 s, and the next request came after
  2 s. SPEC.md says that pauses are always honored.
- **A record that has lost its end lets the budget be passed.** With 1,500 bytes cut off, the site got 437
  requests for `--budget 428`.
- **One mistaken Retry-After stops a rescue for good.** After `Retry-After: 1799999999`, a date written as a
  Unix time, every later run in that folder says that it's waiting, or ends at its time limit with no request.
- **An excluded address is requested if robots.txt redirects to it.** This is NOTES.md's open question.
- **A calendar takes all that's left of the budget** if each month has a PDF, or every page has three bare
  changing lines in a row. All 400 topics were still saved.

Neither file names these two:
- If robots.txt has moved to https, the run says "start from that site". Doing so in the same folder is refused
  with "its rescue started from http://…, so give that address", though nothing has been saved there.
- Links inside `<noframes>` aren't discovered.
