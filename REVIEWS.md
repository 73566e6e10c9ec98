# Reviews
Gaps 2, 8, 9, 10 and 12 below have since been fixed. The owner has chosen to leave the rest, and
that rule 10 stands over a mark.

## 2027-01-08, at a6bddbe: no bug found

### What I tried
All of it was over HTTP, against the built server.
- **A separate model,** written from the documents: 100 random histories of 400 steps, with every
  route that writes, restarts, and reaches from 0 to 1,000,000. About 42,000 answers agreed with it,
  as did the moves' replies, the marks and both lists. Each wanted photo and shot was tried in every
  bin, as the smallest file and as the largest.
- **Odd input:** malformed queries, cursors and JSON, and SKUs that sort closely or differ in case.
  Values with each character below U+20000, and 200,000 mixes of cases and accents, could all be sent
  back unchanged.
- **Pictures:** 85 PNG, JPEG and GIF files from Go's test data, sent 7 bytes at a time and then cut
  short. Also 20 MiB and one byte more, dropped connections, and the same picture twice.
- **Callers:** strangers, pickers, and repeated or reused idempotency keys. Races of 300 uploads for
  100 places, 32 moves of one product, marks against a deletion, and changes during an upload.
- **Storage:** 12 kills or stops among busy writers, with nothing acknowledged lost or saved twice.
  Also the previous release's data, a linked `DATA`, a second server on it (refused), and a photo's
  file cut short or removed (503).
- **Size:** 20,000 products on dense shelves, 8,000 look-alikes in a cabinet, and a product in 1,000
  bins. Times below are from four cores.

### For the owner to decide
README.md or NOTES.md names each of these gaps, or its cause, but they could hurt a user. The worst
are first.
1. **A mark can get 204 and do nothing.** Bottle has brand acme, color white and volume 250, and cable
   has just that brand and color. Once they're marked, each still names the other and both stay stuck,
   which is what the ticket set out to end. Neither the reply nor the list of marks says so. This is
   the open question in NOTES.md.
2. **A picture with no pixels can displace a good one.** The 12 bytes `RIFF\0\0\0\0WEBP`, uploaded as
   showing red's cap, get 201. Being smallest, they go to the picker, with blue ruled out.
3. **Two spellings give false comfort.** A photo of a "grey" cap rules out a neighbor whose cap is
   "gray". The owner has accepted that, but full-width "ＲＥＤ" is also kept apart from "red". And
   `{cap_color: red, tip: fine}` beside `{cap: blue, tip: fine}` gets no warning at all.
4. **Noting one extra feature can bring back a confusion in another bin.** Red's cap photo rules out
   blue in B1, where two others differ on clip. A1 asks for a photo of the tip. If that's noted as
   showing tip and clip, B1 gets it too, and blue is unresolved there again.
5. **An aisle that's too much to rank has no smaller request.** `GET /shots?aisle=A0` got 422 "Try one
   aisle", where 50 of its products were each in 300 aisles, among 90,000 products. Lists also crowd
   each other out. With 20,000 products in 20 aisles, and bins 30 cm apart on five shelves a side, one
   whole list took 8.5 s, and four at once were all refused. One aisle there took 0.4 s.
6. **Lists of shots do slow a picker whose own answer is costly** (rule 18). Take a product with 100
   photos, in all 1,000 drawers of a cabinet 2 m wide, among 1,000 look-alikes with the longest
   features. Its answer took 1.2 s, where README.md says under half a second. It took 2.1 s beside four
   lists, and 9.5 s beside 40. An ordinary answer took at most 0.12 s, even beside 150.
7. **A move's reply can be slow.** It took 5 s where its 50 products were each in 200 aisles, among
   40,000 products, and 11 s with 300 aisles and 90,000. A repeat under its key takes as long again.

## 2027-01-08, at 26386f9: no bug found on a second look

### What I tried
I looked where the review above didn't. It was all against the built server, apart from letting a
day pass, which took a simulated clock.
- **Wanted photos, where they're only tested:** 16,866 of them, for 2,000 products in two to seven
  bins each, with marks and up to 32 features. All were in order, and none was listed twice or had a
  needless feature.
- **Older data:** that of f5a0287 and 3e917a0, with invisible characters, overlong values, cut-off
  pictures and used keys. Going back to f5a0287 is refused, and harms nothing.
- **Damaged data:** each of the store's files removed, and its journal cut short, emptied or changed
  by a bit. It either refused to start or lost nothing. With the whole store gone, it warns and starts
  empty. A photo that's damaged on disk has its download broken off, and an upload that can't be
  written leaves no file and keeps its key free.
- **Transfers:** chunked, half-closed and HTTP/1.0 uploads, 600 hang-ups after the last byte, 64
  uploads of 20 MiB at once, and 20 MiB of the smallest parts that a PNG, JPEG or GIF allows. Also
  ranges, ETags, and deleting a product during its photo's download.
- **Changes between requests:** 24,000 answers on other connections just after a move, with none
  stale. Also removing each page's own stock while paging through the confusions.
- **Settings and keys:** odd values of `NEARBY_CM`, a name or a token in both lists, odd keys, 100,000
  keys, and a repeat on the next day.
- **Load:** up to 400 answers, moves or pages of confusions at once among 1,000 look-alikes, and
  120,000 products within reach of one bin.

### For the owner to decide
These add to the seven above, with the worst first. I don't count the first as a bug, since keeping
keys for a day is usual, but the documents promise more.

8. **An idempotency key is forgotten after a day.** Rule 12 and README.md say "only once", and give no
   limit. Under keys, upload a photo and move ink from A1 to B1, and then move it back without one.
   Repeating both after 23 hours changes nothing. After 25 hours the photo is saved twice, and ink
   leaves A1 again, with a 200. A scanner that retries after a weekend offline would do that.
9. **A staff name gets 100,000 keys a day.** After that, its moves and uploads with a key get 429
   `too_many`, with a `retry-after` of nearly a day, even after a restart. Importing 20,000 products,
   each with views, a move and three photos, would take 120,000. README.md says to give each move a
   key, and doesn't give this limit. Another name, or a write with no key, still works.
10. **Only uploads and `/shots` refuse an unknown parameter.** `GET /confusions?aisle=Z` lists every
    aisle, and `?next=…` in place of `?after=…` gives the first page again, both with a 200.
11. **Values that look the same on a screen can differ,** which widens gap 3. A photo of a "usb-c"
    plug rules out a neighbor whose "usb‑c" was pasted with a non-breaking hyphen (U+2011). And "dark
    red" differs from those words with just a zero-width space between them.
12. **An upload can outlive its product.** Begin one for an SKU, showing cap red. Before it ends,
    delete that product and save another with a red cap under the same SKU. The upload gets 201, and
    is a current photo of the new product.
13. **Saving a product with its features in another order can change its wanted photos.** Red has cap,
    tip, clip and ink, beside one product that differs on cap and tip, and one that differs on clip.
    The first wanted photo shows tip and clip, or cap and clip once red is saved with tip first. Both
    settle the same, but an earlier ticket asked that the same data give the same answer.
14. **A huge crowd gets no answer, even if little of it looks alike.** With 40,000 products within
    reach, each with 32 of the longest features, the answer and the page of confusions get 507
    `over_memory`, with no `next` to go on from. A move there gets 500 `unsure`. All three worked with
    20,000 of those, and with 120,000 that had ten short features.
