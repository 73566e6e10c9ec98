# Reviews

## 2027-01-08, at a6bddbe: no bug found

### What I tried
All of it was over HTTP, against the built server.
- **A separate model,** written from the documents: 100 random histories of 400 steps, with every
  route that writes, restarts, and reaches from 0 to 1,000,000. About 42,000 answers agreed with it,
  as did the moves' replies, the marks and both lists. Each wanted photo and shot was tried in every
  bin, as the smallest file and as the largest.
- **Odd input:** malformed queries, cursors and JSON, and SKUs that sort closely or differ in case.
  Values with each character below U+20000, and 200,000 mixes of cases and accents, could all be sent
  back unchanged.
- **Pictures:** 85 PNG, JPEG and GIF files from Go's test data, sent 7 bytes at a time and then cut
  short. Also 20 MiB and one byte more, dropped connections, and the same picture twice.
- **Callers:** strangers, pickers, and repeated or reused idempotency keys. Races of 300 uploads for
  100 places, 32 moves of one product, marks against a deletion, and changes during an upload.
- **Storage:** 12 kills or stops among busy writers, with nothing acknowledged lost or saved twice.
  Also the previous release's data, a linked `DATA`, a second server on it (refused), and a photo's
  file cut short or removed (503).
- **Size:** 20,000 products on dense shelves, 8,000 look-alikes in a cabinet, and a product in 1,000
  bins. Times below are from four cores.

### For the owner to decide
README.md or NOTES.md names each of these gaps, or its cause, but they could hurt a user. The worst
are first.
1. **A mark can get 204 and do nothing.** Bottle has brand acme, color white and volume 250, and cable
   has just that brand and color. Once they're marked, each still names the other and both stay stuck,
   which is what the ticket set out to end. Neither the reply nor the list of marks says so. This is
   the open question in NOTES.md.
2. **A picture with no pixels can displace a good one.** The 12 bytes `RIFF\0\0\0\0WEBP`, uploaded as
   showing red's cap, get 201. Being smallest, they go to the picker, with blue ruled out.
3. **Two spellings give false comfort.** A photo of a "grey" cap rules out a neighbor whose cap is
   "gray". The owner has accepted that, but full-width "ＲＥＤ" is also kept apart from "red". And
   `{cap_color: red, tip: fine}` beside `{cap: blue, tip: fine}` gets no warning at all.
4. **Noting one extra feature can bring back a confusion in another bin.** Red's cap photo rules out
   blue in B1, where two others differ on clip. A1 asks for a photo of the tip. If that's noted as
   showing tip and clip, B1 gets it too, and blue is unresolved there again.
5. **An aisle that's too much to rank has no smaller request.** `GET /shots?aisle=A0` got 422 "Try one
   aisle", where 50 of its products were each in 300 aisles, among 90,000 products. Lists also crowd
   each other out. With 20,000 products in 20 aisles, and bins 30 cm apart on five shelves a side, one
   whole list took 8.5 s, and four at once were all refused. One aisle there took 0.4 s.
6. **Lists of shots do slow a picker whose own answer is costly** (rule 20). Take a product with 100
   photos, in all 1,000 drawers of a cabinet 2 m wide, among 1,000 look-alikes with the longest
   features. Its answer took 1.2 s, where README.md says under half a second. It took 2.1 s beside four
   lists, and 9.5 s beside 40. An ordinary answer took at most 0.12 s, even beside 150.
7. **A move's reply can be slow.** It took 5 s where its 50 products were each in 200 aisles, among
   40,000 products, and 11 s with 300 aisles and 90,000. A repeat under its key takes as long again.
