# Notes

## Rules that must always hold
1. The site never gets more requests than the budget, from all the runs of a rescue together.
2. The site's requested pauses are always honored, also from one run to the next, and when the response
   that asks for one is compressed or breaks off.
3. An address part is ignored only after three comparisons agree.
4. A later counterexample puts the skipped addresses back in line. So does a check that finds a variant
   with posts of its own, for the variants that were passed over.
5. Every discovered address is recorded once, as saved, aliased, failed or skipped.
6. A page that's recorded as saved is on the disk as it came, with any Content-Encoding undone, and an
   alias leads to such a page.
7. A pattern is abandoned only after a long run of pages with nothing new, and each is accounted for.
8. A changing line on every page costs no topics, and doesn't keep the run in an empty calendar.
9. Two fetched pages whose posts differ are never recorded as one.
10. A page with posts of its own isn't given up because it's behind a redirect, or because other links
    lead to pages that are already saved. Variants of saved pages never cost a linked page that hasn't
    been requested at all, beyond the requests for a few checks.
11. A spell in which the whole site shows a notice costs only time and requests. No page is given up
    because of it, or recorded as saved or aliased when all that came is the notice.
12. Expired session codes cost only requests.
13. Stopping at any moment and carrying on loses no saved page, no discovered address and nothing that
    was learned. It costs at most five extra requests.
14. A run that's refused makes no request, and leaves the folder as it was.
15. None of the budget is spent on an address that `--exclude` names, apart from reading robots.txt and
    following its redirects.
16. Leaving a page out is never final. A later run that lets it in saves it and the pages behind it, as
    far as a run that never left it out would.

README.md gives the limits of 1, 2, 6, 8 to 13 and 16, under "Limits".

## Other rules

Requests
- Only the start address's scheme, host and port are requested, but any path there. `www.` and
  `https` variants are other sites, and are recorded as skipped.
- Every request counts: robots.txt, redirects, retries and checks. One is made at a time.
- No cookies are kept, no forms are sent and no scripts are run. Only linked addresses are requested,
  apart from robots.txt. Pictures, backgrounds, videos, scripts, style sheets and frames count as
  links.
- A link that isn't UTF-8 is requested as a browser would: its path is read in the page's encoding, or
  else as Windows-1252, and its query is sent as it's written.
- The site's pauses are Crawl-delay and Request-rate in robots.txt, and Retry-After on any response.
  They have no cap, and no option shortens them. If one outlasts `--time-limit`, the run ends.
- A pause may have units, as in `500ms` or `1m30s`, or a decimal comma. `1,500` is 1500, and of a range
  or a list the longest is kept. A date may be in any zone. If a pause can't be read in full, the run
  warns, and goes on with what it could read. It warns of Retry-After only once.
- A field of robots.txt may lack its hyphen or its colon, and a User-agent line may list several.
- robots.txt is read first in each run, as the agent `salvage`. At a rescue's first reading, a 4xx other
  than 408 or 429, or a sixth redirect, means that there's none. If it can't be fetched or unpacked then,
  or has moved to another site's robots.txt, nothing else is requested. Later, only one with a User-agent
  line replaces the earlier reading, though one without can still lengthen the delay, because of rule 2.
- No answer, 408, 429 and 5xx get three attempts. Between them, an address waits until 50 other requests
  have been answered, or nothing else is in line. Each error slows its pattern, but only an address's last
  counts towards abandoning it.
- No answer, 429, 502 to 504 and a spell add a pause, which doubles from 2 s to a minute while they last,
  also from one run to the next. A redirect that renews a known page's session code gets no such pause, and
  doesn't stop the doubling.
- A response over 256 MiB, before or after it's unpacked, is recorded as failed.
- gzip is the one Content-Encoding that's undone. `identity`, `none` and `utf-8` mean that there is none.
  Packed data that's cut off gets three attempts, and any other damage or encoding fails at once.
- A file whose type is gzip, or whose name ends in .gz or .tgz and isn't HTML, stays packed once, even if
  the server calls that its encoding.

Resuming
- A run is refused if URL isn't the rescue's, another run is using the folder, the folder isn't empty and
  has no rescue or a damaged record, or `--resume` is left out.
- A run's `--pause` is counted from the last run's last response.
- These go back in line: what's no longer disallowed or excluded, what failed for a reason that's retried,
  and patterns that a higher `--patience` wouldn't have abandoned.
- A request that was under way at a kill counts as ending when the next run starts, or at its timeout if
  that's sooner. Its address is requested again, and doesn't lose an attempt.
- What's newly disallowed is skipped, unless it's an alias. It isn't fetched as a check either.
- Second chances and a new `--patience` take effect once the run has tried robots.txt. A run that stops
  before then only notes which files are missing. A lower `--patience` can abandon a pattern at once.
- An address that failed gets its three new attempts even in an abandoned pattern, and failing again
  doesn't count against the pattern.
- What's no longer disallowed or excluded gets lines of its own, such as `/topic?t=* (let in by run 2)`, so
  it doesn't matter what earlier runs abandoned. So does all that's found behind it or behind a page that
  had failed, even if it was already waiting, unless it's an alias or a variant. The runs that got as far
  as robots.txt are numbered.
- A saved page whose file is missing or shorter than it was is requested first, and judged afresh, and
  so are its copies. What's left of their files stays, unlisted in index.csv, until they're fetched.
  A missing file in copies/ isn't fetched again.
- Each run writes index.csv afresh from the record.
- If an answer was in doubt when a run stopped, the one that confirms it is saved.
- A resumed run's closing message also says how many requests that run made.

Excluding
- A TEXT may begin with a dash, so whatever follows `--exclude` is taken for one.
- An excluded address is skipped with the detail `excluded by --exclude TEXT`, even with
  `--ignore-disallow`. One that's on another site or is disallowed has that reason instead, and isn't
  counted in the closing message or the report.
- An excluded page that an earlier run saved isn't fetched again, whether as a check, to see if the site
  is up, or because its file is missing. In that last case it's skipped.
- An excluded address that an earlier run aliased is only skipped if its rule is withdrawn, and may be if
  its page's file is missing. One that was still waiting doesn't become an alias.
- One that had failed only gets its second chance when the TEXT is dropped.
- The tables and the lines go by this run's TEXTs, even if it stops before it has tried robots.txt.

Spells
- When an answer is in doubt, a known page is requested again. Those are the first eight HTML pages,
  beginning with the start page. If it shows the same thing, gives an error or a redirect, or has lost half
  its text, the site is down. The run then learns nothing, and keeps trying until a known page is back.
  Whatever got the notice is requested again, or skipped if the run ends first.
- Answers are alike if they're all errors, or are pages or redirects that differ only in their numbers.
  Two in a row raise a doubt, or three of a page with 250 bytes of text or more.
  Redirects and the pages behind them don't break each other's rows.
- If a known page, or any other second fetch, redirects within its route, up to four hops are followed.
  What comes is that page's answer, and the addresses on the way join their lines. If it lacks half the
  page's own text, the site isn't up.
- One answer raises a doubt if it's a route's first error or redirect after its pages, an HTML page with
  less than half the text of the route's smallest, or a second fetch that has lost all its own text.
- Once a known page is up, the address in doubt is requested again, unless its error is retried anyway.
  If it still shows some of the same text, the first answer is kept. If the run ends in between, the
  address is skipped.
- A page or a redirect that has come again while the site was up is only doubted at 16 in a row. Errors
  are doubted at every second, so a run of dead links takes twice the requests.
- A notice that was taken for a page is removed from the folder and index.csv, and what was learned
  from it is dropped. The links that it had stay, and a rule that it broke has to be learned again.
- Attempts that fell in a spell don't count. An address that still shows a spell's notice afterwards
  gets three attempts, and is then failed.

Comparing
- A part is tested on pairs of linked addresses that differ in it. It's only ignored if no two fetched pages
  contradict that, and its aliases are still checked now and then.
- A page in another order is a copy, since that's what a sort button makes.
- A menu is a block of text that's on at least four, and a tenth, of the pages that had new words.
  It never counts as new. It's left out of comparisons only if it's a link's text, is in three
  routes, or is on the start page and most of those pages. Otherwise it may be a common reply.
- The addresses of pictures, videos and frames count as text, without their session codes. So do links
  to files with a common ending, such as .zip or .pdf. Files that aren't text are compared by their
  bytes.
- Two empty pages neither agree nor disagree. A 404 or 410 counts as an empty page.
- A redirect that ends at another page than the rules predict is a counterexample, and one that ends at
  a new post is a find for its variants. A redirect never counts as an agreement.
- A query's first piece with no `=`, as in `?57-a-title`, is named as a path is: after 16 names in one
  place, the rest are `*`. A value that has one word between two numbers, as `topic=57.msg900` does, makes
  a pattern of its own, unless the word is a month or a weekday.
- A rule covers one part in one route, such as `sid` in `/viewtopic.php`. Its part must have been
  harmless on two different texts somewhere on the site. `start=0` or `page=1` can have its own rule.
- A word in `action=`, `mode=`, `page=` and the like belongs to the route, and is never ignored.
- A counterexample withdraws the rule of every ignored part in which the two addresses differ.
  A part isn't ignored if two pages then differ only by a part that has been harmless in more routes,
  such as a session code, unless that one has been seen to matter in this route without it. If
  it's already ignored, it loses its rule when that alone would let the session code be ignored.
- A part looks like a post's number if no value of it has been on two different pages. A page before and
  after a reply is one page here, so long as either has half of the other. Such a part isn't ignored while
  a session code in its route has lost its rule. If it and another have been harmless in as many routes,
  it's the one that takes the blame.
- A suspect page is fetched a second time. Numbers that changed by themselves are then left out of
  that route's comparisons. If more changed than those and the changing lines, the page is no longer
  evidence, and a rule that it broke can be learned again. The second fetch isn't saved, and its
  links aren't followed.
- A counter that's on the start page once is a clock. If a page has two of them, both count.
- A changing line is left out like a menu. Text is one only when other text has taken its place on two kinds
  of page, and most pages of those kinds have that place. Anything else is a post, however short. The place
  is known by the first words that stay the same, of the line and of the paragraphs above and below it.
- A page whose only new words may be a changing line is suspect. At a route's 4th such page, its 16th,
  its 64th and so on, an older one is fetched again. If its words have changed, so is a page of
  another kind. Each route is a kind, and so is the start page.
- A changing line with a first word of its own is left out in every route. One without is left out
  only in the routes where it has been seen to change.
- Two pages that have both lost all their own text teach no line, since a notice may have replaced them.
- If two blocks of a page fit a line's place, both count, unless the line has kept its distance from
  the top or the bottom.
- An address whose redirect or stand-in ends at a failed or skipped address shares that status.

Variants
- A part is taken to pick out the page until changing it has shown mostly the same page again, for two
  different pages of one kind.
- Variants wait until no untried page is left, and don't count against their pattern. Those that are passed
  over are skipped, and aren't aliases.
- They're grouped by their pattern and the parts in which they differ. Parts that change together,
  such as a session code and a timestamp, make one group. An ignored part doesn't split one if it has
  been harmless in more routes than the others, as a session code has. Variants of a dead link wait too.
- It takes three results in a row with nothing new for a group to wait. Each result with new text
  adds one to that, up to ten. New dates and numbers are new text here, so months aren't variants.
- A variant's new links are nothing new if most of its text is the same. Otherwise they count neither
  way.
- The 1st, 4th, 16th, 64th and so on of a group are fetched as checks.
- With requests to spare, a group is fetched until `--patience` in a row have nothing new. Text that
  may be a common reply keeps it going, unless the page is just another saved page again.
- A find also puts back the pattern's groups that differ in the same parts and more. What's put back
  may have to wait again. No variant that was discovered before a find in its group is given up, and
  such groups share the spare requests by how often each has brought something.
- A rule that's adopted or withdrawn because of a variant doesn't forgive the pattern.

Abandoning
- Pages that differ only in numbers other than dates count as new, unless their pattern links to
  itself. Month and weekday names are known in English only.
- Patterns take turns, and those that bring the most new text come round most often. The text of links
  counts for little, so topics get more requests than the lists of them do.
- A pattern is forgiven when one of its pages leads to a page with new words, even by way of redirects.
- A redirect is followed at once, for up to 20 hops. One that leads to an alias isn't, unless it came
  from an alias or a variant. Patterns get their turns by what comes at the end, and a chain that brings
  nothing new counts once against each pattern on the way. An address that a chain comes back to is
  requested once more, since the session code that it gave may have expired.
- The first redirect to a saved page with new words doesn't count against that page's own pattern, and nor
  does a link that leads back to the page that it's on.
- Before it ends with requests to spare, a run samples five addresses for each abandoned pattern,
  each ignored part and each group of variants, and carries on if it finds something. If a part looks like
  a post's number in every route, its aliases, and each group of its variants, then get up to 100 more
  samples, spread over the pages. Aliases of one page count apart if they were found on different pages.
