# Photos for Look-Alike Products

A warehouse picker's scanner shows just one picture of a product. This HTTP service chooses the one
that best tells the product from the look-alikes that are shelved nearby.

Staff record each product's features, such as the color of its cap, and which bins hold it. They
upload photos, and note which features each one shows. A photo rules out a look-alike only if it
shows a feature on which the two products differ. The picker gets the photo that rules out the most,
and a tie goes to the fewest bytes and then to the earlier upload. The answer also names every
look-alike that's left, which is a *confusion*, and the new photos that would settle them. Staff can
also list the confusions, rank the *shots* that a photographer should take next, and *mark* a pair of
products that nobody would mix up.

Two bins are *nearby* if they're in the same aisle, and at most 150 cm apart in a straight line. That
includes the same bin, and the operator can change the distance.

## Running it
Build the server and start it:

```sh
stet build
STAFF_TOKENS=ann:replace-this-staff-token PICKER_TOKENS=bo:replace-this-picker-token tmp/main
```

Then paste this into another terminal, which needs curl 7.82 or later. As staff, it shelves three
inks in one bin, and uploads a one-pixel picture that stands in for a photo of the red one's cap.

```sh
call() { token=$1 route=$2; shift 2; curl -s -w '\n' "127.0.0.1:8080$route" -H "authorization: Bearer $token" "$@"; }
staff() { call replace-this-staff-token "$@"; }
staff /bins/A1 -X PUT --json '{"aisle": "A", "along_cm": 0, "height_cm": 120}'
staff /products/red -X PUT --json '{"name": "Red ink", "features": {"cap": "red", "tip": "fine"}}'
staff /products/blue -X PUT --json '{"name": "Blue ink", "features": {"cap": "blue", "tip": "fine"}}'
staff /products/bold -X PUT --json '{"name": "Bold ink", "features": {"cap": "red", "tip": "broad"}}'
for sku in red blue bold; do staff /moves --json '{"sku": "'$sku'", "to": "A1"}'; done
echo iVBORw0KGgoAAAANSUhEUgAAAAEAAAABCAYAAAAfFcSJAAAACklEQVR4nGMAAQAABQABDQottAAAAABJRU5ErkJggg== | base64 -d > cap.png
staff '/products/red/photos?shows=cap' --data-binary @cap.png

call replace-this-picker-token /bins/A1/stock/red
```

That last request is the scanner's. It gets this *answer*, on one line, and shows the picture at
`photo.url`. The photo tells red from blue but not from bold, so a photo with the tip is wanted.

```json
{
  "bin": "A1", "sku": "red", "name": "Red ink", "features": {"cap": "red", "tip": "fine"},
  "photo": {"id": "…", "url": "/products/red/photos/…", "bytes": 67, "shows": {"cap": "red"}, "is_outdated": false},
  "ruled_out": [{"sku": "blue", "name": "Blue ink", "bins": ["A1"], "differs_on": ["cap"]}],
  "unresolved": [{"sku": "bold", "name": "Bold ink", "bins": ["A1"], "differs_on": ["tip"]}],
  "wanted_photos": [{"shows": {"cap": "red", "tip": "fine"}, "settles": ["bold"]}]
}
```

## What's proved and what's tested
A proof covers any stored data, and a test only covers the cases that it tries. To check them, run
`stet prove --thorough` and `stet test --thorough --scripts`. A number in brackets is one of the
rules in NOTES.md.

**These are proved.**
- **Who is named.** An answer names every nearby look-alike and no other product, each with just its
  nearby bins and the features that it differs on [4]. It's ruled out just when the photo shows one
  of those [1]. "Nearby", "look-alike" and marks mean what this page says [10], and looking alike is
  mutual [9].
- **Which photo is chosen.** There's a photo whenever one isn't outdated. Of those, it rules out the
  most [2], and a tie goes to the fewest bytes and then to the lowest id [3].
- **What leaves an answer alone.** The photo and who is named only change if the product, its photos
  or its nearby look-alikes do. Views and other products' marks change nothing at all [8], and a
  mark that's taken off leaves no trace in any answer [19].
- **Wanted photos.** If one is added and nothing else changes, it's chosen, settles what it was
  listed for, and brings back no confusion in that bin. If it shows just what was asked for, it
  brings none back in any bin [6]. The first settles all that a photo can [14].
- **One product's shot,** given the views that were found for it. If it's taken just as listed and
  nothing else changes, it settles what it says in each bin and brings nothing back [15]. No safe
  shot settles more, and each of the product's confusions is counted as settled or left [16].
- **Moves.** A move changes just the stock that it names, and is only refused if it's impossible. Its
  reply lists just the stock that arrived and its look-alikes around both bins, with as many of their
  answers as fit. That reply and a page of confusions keep to their limits on size.
- **Stored data.** No route leaves a photo, stock, a view or a mark without what it refers to [17,
  20], replaces a photo's picture, or changes a product's hidden id.
- **Access.** Only staff can write [7] or list confusions and shots, and only `/healthz` is open to
  strangers.

The proofs go by what staff recorded, and not by what a picture really shows. Apart from access, they
cover the work on stored data, and not reading a request or sending its reply. They say that an answer
is right if it's given, so a request may still fail or time out. They take the store and the HTTP
library on trust, and the proof that a wanted photo is chosen assumes that the same look-alikes are
found after its upload.

**These are only tested.**
- **Requests and replies.** The routes store what they were sent, and answer from the latest shelves,
  even during a move [5]. They're compared with a plain model (src/model.tests) on random histories.
  Tokens are told apart [7], bad names and parameters are refused, values that differ only in case,
  spacing or invisible characters are the same, and a product can be sent back as it was read [13].
- **Uploads.** A picture is saved just when it's whole [11], and only for the product that it began
  for [21]. It shows what was noted when it began, and its id follows the order of upload [3].
- **Failures.** Acknowledged photos and moves outlast crashes, power failures and full disks [7]. A
  refused upload saves nothing, and a repeated write is made once [12]. Earlier releases' data opens.
- **Lists.** Wanted photos are in order, with no repeats or needless features, and other kinds of
  product don't change them [8]. The pages of confusions list each one once. A product's views are
  found, and its shot or its reason reaches the right place in its list [16].
- **Size.** Pickers are answered while shots are ranked, and a list that's too much work is refused
  whole [18]. Scripts try the largest photo, 1,000 look-alikes, 20,000 marks and 120,000 keys.

## Known limits
- **Values that look the same can differ.** "usb-c" with a pasted non-breaking hyphen differs from
  "usb-c", and full-width "ＲＥＤ" from "red", just as "grey" does from "gray" and "5mm" from "5 mm".
  A photo then wrongly rules out the neighbor, so spell one thing one way. Yet "1 mΩ" equals "1 MΩ",
  since values are kept in lower case.
- **Products in hundreds of aisles slow a move's reply** to several seconds, and can make even one
  aisle too much to rank.
- **Many lists of shots at once crowd each other out,** so that they're refused. They also slow a
  picker whose own answer is costly.
- **The order of a product's features decides between equally good wanted photos,** so saving it with
  them in another order can change which is asked for.
- **With 40,000 of the largest products within reach of one bin,** its answers and the page of
  confusions get 507 `over_memory`, and a move there gets 500 `unsure`. With 20,000, an answer fits.

The rest of this page is for reference, and ends with the [timings](#timings).

## Settings
| Setting | Meaning | Default |
|-|-|-|
| `STAFF_TOKENS`, `PICKER_TOKENS` | Bearer tokens, as `name:token` pairs with commas between | required |
| `NEARBY_CM` | How far apart two bins in an aisle can be, and still be nearby | 150 |
| `DATA` | The folder for the data and the photos | `data` |
| `HOST`, `PORT` | Where it listens | 127.0.0.1, 8080 |
| `HOSTS` | The names that it's called by, once it's deployed | |

Back up `DATA` before you upgrade, since an earlier release may refuse data that a later one has used.

## Look-alikes
Unless staff have marked them as unlike (below), two products look alike just when both of these hold:
1. The features recorded for both are more than half of the features of whichever product has
   fewer. Exactly half isn't enough, even if they differ on nothing.
2. They differ on just one of those shared features, or agree on at least half.

The service judges only by what's recorded, so true look-alikes described under mostly different
feature names are missed. Give products of one kind the same feature names, and enough of them: a
product with only a color recorded looks like anything that has a color.

## A picker's answer
- `photo` is null if the product has no photo, or only outdated ones. A photo is *outdated* while a
  feature that it shows has another value than when it was noted, or has been removed. It isn't
  chosen then, since a photo of the old red cap could send a picker to a red-capped neighbor.
- `wanted_photos` are alternatives. Only one picture is shown, so each also rules out all that the
  present one does. The first settles all that a photo can, and the rest may be easier to take. They
  go by most settled, and then by fewest features. `settles` only names this bin's look-alikes.
- If a look-alike's `differs_on` is empty, no photo can help until staff record a difference.

A new photo competes in every bin that holds its product, so each wanted photo is *safe*: in each of
those bins, it either rules out all that the present photo there does, or rules out fewer look-alikes
and so won't be chosen. That's why it may ask for a feature that's of no use in this bin.

**In other bins, that promise only covers a photo that's noted as showing just what was asked for,
with nothing else changed.** One that's noted with an extra feature may bring back a confusion there.
So may one that was asked for before another upload, a move or any other change, so ask again first.

## The photographer's round
A wanted photo may show features that no one angle does. So staff record each product's *views*, and
`GET /shots` ranks the photos that can really be taken. Going on from the example:

```sh
staff /products/red/views -X PUT --json '{"views": {"front": ["cap"], "nib": ["tip"]}}'
staff '/shots?aisle=A'
```

```json
{
  "shots": [{"sku": "red", "name": "Red ink", "views": ["front", "nib"],
             "shows": {"cap": "red", "tip": "fine"}, "settled": 1, "left": 0, "by_bin": {"A1": 1}}],
  "stuck": [{"sku": "blue", "name": "Blue ink", "left": 1, "reason": "no_views"},
            {"sku": "bold", "name": "Bold ink", "left": 1, "reason": "no_views"}],
  "total_shots": 1, "total_stuck": 2
}
```

The photographer takes red's front and nib side by side in one picture, and uploads it by its views:

```sh
cp cap.png front-and-nib.png
staff '/products/red/photos?view=front&view=nib' --data-binary @front-and-nib.png
```

Red's picker now gets that picture, and red is on neither list. The shots of one list can be taken
in any order. Ask again for the next round, and after any other change, such as a move.

A product that already has 100 photos is still listed with its shot. **Delete one of its photos
first,** or the upload gets 409 `too_many_photos`.

A *confusion* is one look-alike that's unresolved in one of a product's bins. A *shot* is one view or
two. It has to be safe, as a wanted photo is, and *settles* the confusions that it rules out in the
bins where it would be chosen.

- `shots` has each product's best shot, by most settled and then by SKU. Between a product's shots, a
  tie goes to fewer views and then to the first names. `left` counts the confusions that would remain.
- `stuck` has the other products that have confusions, by most `left` and then by SKU.
- `limit` (1 to 500, or else 50) cuts each list after ranking, and the totals are uncut. `aisle` keeps
  the products that have stock there, which are still judged over all of their bins.

| `reason` | What staff can do |
|-|-|
| `no_difference` | Record a feature on which it differs from its look-alikes |
| `no_views` | Record its views |
| `no_shot` | Record another view, or move stock |

**A list that takes over 10 seconds, or over 200 MiB of memory, gets 422 `too_much_work`,** and never
a part of the ranking. Ask for one aisle at a time then, since a smaller `limit` saves no work. The
time is by the clock, so a busy server gets less far. Pickers are answered meanwhile. The work grows
with the products, times the stock around each.

## Marking a pair as unlike
A white bottle and a white cable of one brand look alike by their features, though nobody would mix
them up. Staff can mark such a pair, in either order. Going on from the example:

```sh
staff /products/blue/unlike/bold -X PUT
staff /products/bold/unlike
```

The second request replies `{"unlike":["blue"]}`. A marked pair no longer count as look-alikes. They
drop out of each other's answers, and don't sway each other's photo, wanted photos or shots. No third
product's answer changes, and `DELETE` on the same path undoes it all. Products can be marked before
they're in stock or look alike, and a mark lasts until it's taken off or either product is deleted.

**A mark has no effect while one product's features are all among the other's, with the same
values,** since such a neighbor is always named (rule 10 in NOTES.md). It's still saved and listed.
To make it count, record a feature on which they differ, or give each one that the other lacks.

A product may have any number of marks. Deleting it removes them all while other writes wait, and a
deletion that needs over 5 s gets 422 `over_cpu`, so take some marks off first.

## Routes
Pickers can use every GET but `/confusions` and `/shots`, and the rest are for staff. `GET /healthz` needs no
token. A write with an `idempotency-key` header is safe to send again for seven days. An error looks
like `{"error": "not_in_bin", "message": "…"}`.

| Route | What it does |
|-|-|
| `GET /bins/:bin/stock/:sku` | Gives the answer for that product in that bin |
| `PUT`, `GET`, `DELETE /products/:sku` | A product: a `name` that isn't blank, and `features`. A value has to fit in 100 bytes, both as it's sent and in lower case |
| `PUT`, `GET /products/:sku/views` | All of its `views`: up to eight, named as features are, each with one or more of its features. A feature that the product loses goes from them for good, as does a view left empty |
| `PUT`, `DELETE /products/:sku/unlike/:other` | Marks the pair as unlike, or takes the mark off, and replies 204. An unknown product or a mark that isn't there gets 404, and marking a product with itself gets 400 |
| `GET /products/:sku/unlike` | Lists the SKUs that it's marked with as `unlike`, sorted by bytes |
| `POST /products/:sku/photos?shows=a&view=b` | Uploads the body, a PNG, JPEG, GIF or WebP of up to 20 MiB. It shows the features of each `shows` and each `view`, and a view that the product lacks gets 400 `unknown_view`. Any other parameter gets 400 `unknown_name`, which names the first of them |
| `GET /products/:sku/photos` | Lists its photos, and says which are outdated |
| `GET`, `DELETE /products/:sku/photos/:id` | The picture itself |
| `PATCH /products/:sku/photos/:id` | Notes again what it shows: `{"shows": ["cap"]}`. It keeps its place in the order of upload |
| `PUT`, `GET`, `DELETE /bins/:bin` | A bin: `aisle`, `along_cm`, `height_cm` and optionally `across_cm`. The reply has its stock |
| `POST /moves` | Moves `sku` out of the bin `from`, and into the bin `to`. Leave out `from` for new stock or if some stays behind, and `to` if it leaves the shelves |
| `GET /confusions?after=NEXT&limit=50` | Lists the `answers` that have something unresolved. Go on until `next` is null, even if a page is empty. Any other parameter gets 400 `unknown_name`, which names the first of them |
| `GET /shots?aisle=A&limit=50` | Ranks the shots to take, as above. Any other parameter gets 400 `unknown_name` |

Saving a product or a bin under a name that breaks the naming rule in NOTES.md gets 400
`bad_request`, with the field `sku` or `bin` and that rule, as a move does.

A move replies with new `answers`, for the stock that arrived and for its look-alikes around both
bins. A reply stops at 50 answers, or sooner once they have named 10,000 look-alikes in all, counting
each once for every bin that it's in. `also_affected` then has the bin and SKU of the rest. A page
of confusions has the same limits. A move can also change those products' wanted photos in bins that
are far away, which its reply doesn't list.

**A busy server may save a move and still reply 500 `unsure`.** So give each move an
`idempotency-key`. Sending it again under that key is safe, and the move is only made once.

### Idempotency keys
- **A key is remembered for seven days** from its first use, through restarts. After that it may
  count as new, so its write is made again. A key that an earlier release saved keeps its one day.
- **One staff name may use 1,000,000 keys in seven days.** Beyond that, a write with a new key gets
  429 `too_many`, and repeats still work.

Keys are held in memory, each with what its write replied. Measured by hand, and scaled up from
20,000 keys or more for the last two rows:

| A million keys for | Memory |
|-|-|
| Moves | 200 MB. They also take about 220 MB of disk |
| Uploads that show one short feature | 500 MB |
| Saves of a product with 32 of the longest features, which is about the worst | 7 GB |

Each staff name can take that much. Keep the total under half of the server's memory, which is the
machine's unless you set `STET_MEMORY`. Writes get 507 once it's three quarters full.

### Pictures
A picture has to be whole. Its format's own structure, followed from the start, has to reach its end
within the file, with at least one byte of image data before that:

| Format | Its end | Its image data |
|-|-|-|
| PNG | The whole IEND chunk | In an IDAT chunk |
| JPEG | The end-of-image marker after the main picture's data, and not a thumbnail's | In a scan, after its header. Markers and their padding don't count |
| GIF | The trailer | In a data sub-block of an image |
| WebP | The length that its header declares | In a VP8, VP8L or ANMF chunk that lies within that length |

An upload that begins like one of these and isn't whole gets 415 `incomplete_picture`, and anything
else that isn't a picture gets 415 `bad_type`. Neither saves anything, or uses up its idempotency
key. Bytes after the end are allowed, and are kept, served and counted in the size.

That check has two limits:
- Pixels aren't decoded and checksums aren't checked, so a picture that's damaged inside is accepted.
- Photos that an earlier release saved stay as they are. One that's cut off or has no image data can
  still be sent to a picker, until staff delete it.

If a product is deleted while its picture is arriving, the upload gets 404, saves nothing and leaves
its key free. That's so even if an identical product has been saved under that SKU meanwhile.

## Timings
These were measured on 2027-01-08 by slow/timings.py, with `stet build` on a virtual machine with four
2.1 GHz Xeon cores and 24 GiB. The client was on the same machine, and its time is included. Each is
the median of a few requests, from the slower of two runs. The same request can take twice as long on
another run, and more on a busier machine. The *largest* products have 32 features of the longest
names and values, and the others have four short ones.

| Stock | An answer | A move | A page of confusions | A list of shots |
|-|-|-|-|-|
| 20,000 products, ten to a bin, with no bin near another | 1 ms | 4 ms | 6 ms | 0.9 s |
| The same with the largest products | 2 ms | 6 ms | 30 ms | 3.3 s |
| 1,000 look-alikes in one cabinet | 7 ms | 70 ms | 70 ms | 1.9 s |
| The same with the largest products | 40 ms | 0.6 s | 0.5 s | 6.2 s |
| The same, for a product with 100 photos that's in all 1,000 drawers | 0.5 s | 0.6 s | 1.7 s | 6.8 s |
| 50 look-alikes in each of 100 aisles, among 10,000 products | 14 ms | 0.5 s | | 0.8 s for one aisle |
| The same in 300 aisles, among 90,000 | 0.1 s | 3.6 s | | 5.2 s for one aisle |
| The same in 450 aisles, among 202,500 | 0.4 s | 10 s | | Refused, even for one aisle |

- Allow over a second for an answer in a crowded cabinet, since others have measured 0.6 s and 1.2 s.
  The one in 1,000 drawers took 0.8 s beside four lists of shots. Beside 40 it took 7.4 s, and all 40
  were refused.
- A list of shots for 8,000 look-alikes in one cabinet is refused (test/too_many_shots.py).
- 20,000 marks add 6 ms to a product's answer, and deleting a product with 200,000 takes 1.3 s.
- With a million keys for moves, the server takes 3 s to start (slow/million_keys.py).
