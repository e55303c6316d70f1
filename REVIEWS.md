# Reviews

Bugs 1 and 2 of each review have since been fixed, and so has the gap about expired session codes. The owner
has settled that robots.txt and its redirects are read whatever is excluded.

## 2027-01-09, at be69296

I read the code and ran the built program against local forums. I tried odd links, redirects, huge pauses,
odd TEXTs, linked folders, two runs at once, and a site that closes between runs. I also ran 500 generated
forums, and 600 generated rescues that mix `--exclude`, robots.txt, budgets, kills and deleted files. Two of
those rescues led to bug 2. None of them panicked, went over its budget or requested an excluded address.
Forums of 15,000 topics took under 30 s.

The forum below is that of test/plain_forum.py: `/` links to 16 boards, `/board?b=B`, and each of those to
25 topics, `/topic?t=T`. Each run has `--budget 4000 --pause 0s --resume` unless it says otherwise.

### Bugs, worst first

**1. Topics are given up when their links redirect to addresses of the same pattern.**
- Input: boards link to `/topic?f=B&t=T`, and each of those answers with a 301 to `/topic?f=99&t=T`, which
  shows the topic. That's a forum whose topics have all been moved to an archive.
- Right answer: all 400 topics are saved, in about 820 requests. Each has new text, and SPEC.md spends the
  budget on patterns that keep yielding. NOTES.md says that a pattern of redirects gets its turns by what the
  pages behind them bring. Redirects from `/old?t=T` do save all 400.
- What it did: **saved 2 topics**, stopped after 94 requests with "nothing more was worth a request", and
  exited with 0. The report says "The last 35 in a row had nothing new", though their pages were never fetched.
- Likewise, 1 topic is saved if `?t=T&f=B` redirects to `?f=B&t=T`, and 17 if `/t/T/a_b_c` redirects to
  `/t/T/a-b-c`.
- It also breaks `--resume` when sessions expire. Add a `sid` to each link, and have an unknown `sid` redirect to
  the same address with a fresh one. `--budget 100` saves 82 topics. Let the server forget its codes, and
  resume: it stops after 42 requests, still with 82. Resuming again does nothing, but `--patience 500` saves all 400.

**2. Dropping `--exclude` saves the board that was left out, but none of its topics.**
- Input: topics 360 to 399 are deleted (404). Run with `--exclude b=3`, and then without it.
- Right answer: 360 topics are saved, as they are by one run that excludes nothing. The ticket says
  "Excluding is never final: a later run without that TEXT saves what was left out."
- What it did: the second run requested only robots.txt and `/board?b=3`, and exited with 0. **Not one of the
  board's 25 topics was requested**, even as a sample, with over 3,500 requests to spare. They're skipped as
  "in the abandoned pattern /topic?t=*", so 335 are saved, and a third run changes nothing. With four boards
  left out and then let in, 100 topics are lost.
- It's the same with session codes, or if the last 40 topics say "You can't read this topic." It's also the
  same if board 3 was disallowed and is let in by `--ignore-disallow`, or gave a 500 and gets its second chance.

**3. A file of the user's own makes a whole record count as damaged.**
- Input: run with `--budget 100`, put a file called `20270109-notes.txt` in `pages/`, and resume.
- Right answer: the rescue carries on. NOTES.md says that a run "leaves any files of the user's own alone".
- What it did: exited with 2 and "its rescue's record is damaged", without naming the file. A volunteer would
  start again, and spend the budget twice. Once the file is renamed to `notes.txt`, all 400 topics are saved.

### Gaps for the owner to decide

README.md or NOTES.md names each of these. I tried them, and they can hurt. Unless it says otherwise, the run
exits with 0 and gives no warning.

Lost pages:
- **A cached start page hides a busy spell.** From the 100th request, every page but `/` showed a notice. The
  run ended 41 requests later with 81 of 400 topics, and `--resume` fetched no more.
- **A run of deleted topics hides good ones.** With only topics 50 to 69 left, none was saved, and the run
  ended after 85 requests.
- **A bad first answer spoils the folder.** If `/` shows a notice or a 403 in the first run (which exits
  with 1 for the 403), `--resume` doesn't ask for it again once the site is back.
- **Pages that differ only in `get.php?id=N`, or in a picture named by a long code, are taken for copies.** 399
  of 400 were listed as aliases of one page. Their files are still in `copies/`.
- **A damaged page counts as saved** if its response gave no length and was cut off, or if its file was later
  overwritten with as many zeros.
- **Nothing is saved from a site that sends `deflate` unasked.** The run exits with 1.

Pauses and the budget:
- **A redirect whose body breaks off loses its Retry-After.** It asked for 6 s, and the next request came after
  2 s. SPEC.md says that pauses are always honored.
- **A record that has lost its end lets the budget be passed.** With 1,500 bytes cut off, the site got 437
  requests for `--budget 428`.
- **One mistaken Retry-After stops a rescue for good.** After `Retry-After: 1799999999`, a date written as a
  Unix time, every later run in that folder says that it's waiting, or ends at its time limit with no request.
- **An excluded address is requested if robots.txt redirects to it.** This is NOTES.md's open question.
- **A calendar takes all that's left of the budget** if each month has a PDF, or every page has three bare
  changing lines in a row. All 400 topics were still saved.

Neither file names these two:
- If robots.txt has moved to https, the run says "start from that site". Doing so in the same folder is refused
  with "its rescue started from http://…, so give that address", though nothing has been saved there.
- Links inside `<noframes>` aren't discovered.

## 2027-01-09, second review, at a94c345

The code is as it was in the review above, so its three bugs stand. I looked elsewhere: at the address styles of
real forum software (phpBB, SMF, vBulletin, XenForo and YaBB, with and without session codes and a link on each
post), wikis, galleries, pages of figures, large text files, odd addresses and encodings, old servers' headers,
huge option values and `nohup`. I also ran 1,000 generated rescues that mix spells, errors, changing lines, new
posts, redirects, deleted files and four runs each. None of those panicked, was refused, went over its budget,
or listed a saved page whose file was missing or wasn't what that address had sent.

The forum and the options are those above, with a budget of at least 10,000 in bugs 1 and 3. In bugs 1 and 2, a
page has ten posts of 40 words, every fourth topic has a second page behind "Next", and each post has a link to
itself, "Reply N", which shows the page that it's on. That's 517 different pages.

### Bugs, worst first

**1. On a forum with SMF's addresses, nearly every topic's later pages are lost.**
- Input: boards are `/index.php?board=B.0`. A topic's pages are `/index.php?topic=T.0` and `?topic=T.10`, and a
  post's link is `?topic=T.msgP`.
- Right answer: all 100 second pages are saved. Each is linked and has ten new posts, and NOTES.md's rule 10 says
  that variants of saved pages never cost a page that hasn't been requested. They aren't README.md's "few long
  topics", either. With `?topic=T.0&msg=P` as the post's link, all are saved in 644 requests.
- What it did: **saved 7 of the 100**, stopped after 772 requests with "nothing more was worth a request", and
  exited with 0. The others are "in the abandoned pattern /index.php?topic=*". `--patience 500` saves them all.
- On four forums whose topics had random lengths, a fifth to a quarter of all posts were lost. YaBB's
  `?num=T/N` lost a quarter too.

**2. With vBulletin's addresses, the budget goes on copies while topics wait.**
- Input: a topic is `/showthread.php?T-its-five-word-title`. Its second page adds `&page=2`, and a post's link
  adds `&p=P`. The budget is 1,000.
- Right answer: all 517 pages are saved, by rule 10. With `/showthread.php?t=T`, that takes 671 requests.
- What it did: **saved 238 of the 400 topics**, spent 690 requests on posts' links, and never requested 6 of the
  16 boards that `/` links to. Given enough budget, it fetches all 5,000 posts' links, and takes 5,526 requests.
- XenForo's `/index.php?threads/title.T/post-P`, which redirects, also has every post's link fetched.

**3. Numbered pages are given up once their numbers pass 1900.**
- Input: `/` links to `/game?id=N` as "See no. N", for N from 1 to 3,000. Each is like
  `<h1>Game 2050</h1><p>Home 71, away 18</p>`, with random scores up to 120. No page has a date.
- Right answer: all 3,000 are saved. NOTES.md says that "pages that differ only in numbers other than dates count
  as new". They are all saved if the headings and labels run from 3001 to 6000.
- What it did: **skipped 946**, from game 2050 on, as "in the abandoned pattern", and exited with 0 after 2,318
  requests. 797 of those are numbered 2200 or more. The report says that 151 had "only new dates or counters".

**4. An address whose path begins with `//` is never requested.**
- Input: the forum writes its links as `http://HOST//board?b=B`, as one does whose base address was set with a
  slash at its end. The server answers them.
- Right answer: all 400 topics are saved. NOTES.md says that "any path there" is requested, and `/a//b` is.
- What it did: **saved only `/`**, failed the 16 boards with "the address can't be requested", and exited with 0.
  Starting from `http://HOST//` saves nothing.
- Some Chinese names in GBK aren't requested either, such as `/%C0%B4%D4%B4.html` and `/%C1%AA%CF%B5.html`. Their
  detail tells the volunteer to "pass a name that a user chose through web.path_safe".

**5. No link is found on a page in UTF-16.**
- Input: the forum's pages are in UTF-16 with a byte order mark, with or without `charset=utf-16`.
- Right answer: all 400 topics are saved. Browsers show such pages, and no limit in README.md rules them out.
- What it did: **saved only `/`**, listed no other address, and exited with 0 and no warning.
- It's the same for UTF-8 with a byte order mark and no Content-Type. Without the mark, all 400 are saved.

**6. Two versions of a large text file take minutes, and so does every later `--resume`.**
- Input: `/` links to `/files/list-2.txt`, which is text/plain with 100,000 different lines of eight words
  (5.6 MB), and then to `/files/list-1.txt`, which is the same without its last ten lines.
- Right answer: about 0.2 s, which it takes if the two links are in the other order.
- What it did: took **173 s and 201 s** in two tries, for four requests. Resuming that folder took another 151 s.

**7. What robots.txt disallows is requested if the link is escaped in another way.**
- Input: `Disallow: /café` with a link to `/caf%c3%a9/a`. Likewise `/th%c3%a9` with `/th%C3%A9/a`, `/~ann` with
  `/%7Eann/a`, `/%7Ejoe` with `/~joe/a`, and `/my docs` with `/my docs/a`.
- Right answer: they're skipped, as NOTES.md says of what's disallowed. Each pair spells one path, and RFC 9309,
  which src/robots.stet names, compares paths after making their escapes alike.
- What it did: requested and saved all five, without `--ignore-disallow`.

### Gaps for the owner to decide

README.md or NOTES.md names the rule behind each of these. Each run exits with 0.
- **Expired session codes can pass for a site that's down for good.** Every address without a known `sid`, even
  `/`, redirects to itself with a fresh one. `--budget 100` saves 81 topics, and then the server forgets its codes.
  Two resumed runs, each with `--time-limit 70s`, saved nothing more and said that "the site had stopped showing its
  pages", though it was up. Unlike in bug 1 of the review above, `--patience 500` doesn't help.
- **Pages of figures are given up if each has its date.** Of 400 daily weather reports, each with a date in its
  heading and 48 readings of its own, 36 were saved. The run ended after 52 requests, with no warning.
- **Tables with the same cells in another order are taken for copies.** Of 400 different Sudoku solutions with one
  heading, one was saved. 35 were aliased as having "the same text", and the rest were skipped.
- **A wiki at `index.php?page=WikiWord` with session codes takes 20 requests a page.** Its 400 pages took 7,922
  requests, against 425 at `index.php?title=WikiWord`. All were saved in the first 1,000.
