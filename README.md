# Photos for Look-Alike Products

An HTTP photo store that serves a warehouse picker the one picture that best tells a product from
the look-alikes shelved around it.

A photo rules out a neighbor only if it shows a feature on which the two products differ. The
picker gets the photo that rules out the most, with ties going to the smaller file and then to the
earlier upload. The answer names every look-alike that's left, and the new photos that would settle
them. NOTES.md says what counts as nearby.

Unless staff have marked them as unlike (below), two products look alike when both of these hold:
1. The features recorded for both are more than half of the features of whichever product has
   fewer. Exactly half isn't enough, even if they differ on nothing.
2. They differ on just one of those shared features, or agree on at least half.

The service judges only by what's recorded, so true look-alikes described under mostly different
feature names are missed. Give products of one kind the same feature names, and enough of them: a
product with only a color recorded looks like anything that has a color.

**Values are free text, so spell one thing one way, and tell things apart by more than case.** "grey"
differs from "gray", and "5mm" from "5 mm", so a photo would wrongly rule out a neighbor that has the
other spelling. But "1 mΩ" equals "1 MΩ", since values are kept in lower case.

## Running it

    stet build
    STAFF_TOKENS=ann:[REDACTED] PICKER_TOKENS=bo:[REDACTED] tmp/main

| Setting | Meaning | Default |
|-|-|-|
| `STAFF_TOKENS`, `PICKER_TOKENS` | Bearer tokens, as `name:token` pairs with commas between | required |
| `NEARBY_CM` | How far apart two bins in an aisle can be, and still be nearby | 150 |
| `DATA` | The folder for the data and the photos | `data` |
| `HOST`, `PORT` | Where it listens | 127.0.0.1, 8080 |
| `HOSTS` | The names that it's called by, once it's deployed | |

Back up `DATA` before you upgrade, since an earlier release may refuse data that a later one has used.

## An example
Staff shelve three inks, and upload a photo (any `cap.png`) of the red one's cap:

```sh
staff() { path=$1; shift; curl -s "127.0.0.1:8080$path" -H 'authorization: Bearer [REDACTED]' "$@"; }
staff /bins/A1 -X PUT --json '{"aisle": "A", "along_cm": 0, "height_cm": 120}'
staff /products/red -X PUT --json '{"name": "Red ink", "features": {"cap": "red", "tip": "fine"}}'
staff /products/blue -X PUT --json '{"name": "Blue ink", "features": {"cap": "blue", "tip": "fine"}}'
staff /products/bold -X PUT --json '{"name": "Bold ink", "features": {"cap": "red", "tip": "broad"}}'
for sku in red blue bold; do staff /moves --json '{"sku": "'$sku'", "to": "A1"}'; done
staff '/products/red/photos?shows=cap' --data-binary @cap.png

curl -s 127.0.0.1:8080/bins/A1/stock/red -H 'authorization: Bearer [REDACTED]'
```

That last request is the scanner's. It gets this *answer*, and shows the picture at `photo.url`:

```json
{
  "bin": "A1", "sku": "red", "name": "Red ink", "features": {"cap": "red", "tip": "fine"},
  "photo": {"id": "…", "url": "/products/red/photos/…", "bytes": 5120, "shows": {"cap": "red"}, "is_outdated": false},
  "ruled_out": [{"sku": "blue", "name": "Blue ink", "bins": ["A1"], "differs_on": ["cap"]}],
  "unresolved": [{"sku": "bold", "name": "Bold ink", "bins": ["A1"], "differs_on": ["tip"]}],
  "wanted_photos": [{"shows": {"cap": "red", "tip": "fine"}, "settles": ["bold"]}]
}
```

- `photo` is null if the product has no photo, or only outdated ones.
- `wanted_photos` are alternatives. Only one picture is shown, so each also rules out all that the
  present one does. The first settles all that a photo can, and the rest may be easier to take. They
  go by most settled, and then by fewest features. `settles` only names this bin's look-alikes.
- If a look-alike's `differs_on` is empty, no photo can help until staff record a difference.

A new photo competes in every bin that holds its product, so each wanted photo is *safe*: in each of
those bins, it either rules out all that the present photo there does, or rules out fewer look-alikes
and so won't be chosen. That's why it may ask for a feature that's of no use in this bin.

**In other bins, that promise only covers a photo that's noted as showing just what was asked for,
with nothing else changed.** One that's noted with an extra feature may bring back a confusion there.
So may one that was asked for before another upload, a move or any other change, so ask again first.

## The photographer's round
A wanted photo may show features that no one angle does. So staff record each product's *views*, and
`GET /shots` ranks the photos that can really be taken. Going on from the example:

```sh
staff /products/red/views -X PUT --json '{"views": {"front": ["cap"], "nib": ["tip"]}}'
staff '/shots?aisle=A'
```

```json
{
  "shots": [{"sku": "red", "name": "Red ink", "views": ["front", "nib"],
             "shows": {"cap": "red", "tip": "fine"}, "settled": 1, "left": 0, "by_bin": {"A1": 1}}],
  "stuck": [{"sku": "blue", "name": "Blue ink", "left": 1, "reason": "no_views"},
            {"sku": "bold", "name": "Bold ink", "left": 1, "reason": "no_views"}],
  "total_shots": 1, "total_stuck": 2
}
```

The photographer takes red's front and nib side by side in one picture, and uploads it by its views:

```sh
staff '/products/red/photos?view=front&view=nib' --data-binary @front-and-nib.png
```

Red's picker now gets that picture, and red is on neither list. The shots of one list can be taken
in any order. Ask again for the next round, and after any other change, such as a move.

A product that already has 100 photos is still listed with its shot. **Delete one of its photos
first,** or the upload gets 409 `too_many_photos`.

A *confusion* is one look-alike that's unresolved in one of a product's bins. A *shot* is one view or
two. It has to be safe, as a wanted photo is, and *settles* the confusions that it rules out in the
bins where it would be chosen.

- `shots` has each product's best shot, by most settled and then by SKU. Between a product's shots, a
  tie goes to fewer views and then to the first names. `left` counts the confusions that would remain.
- `stuck` has the other products that have confusions, by most `left` and then by SKU.
- `limit` (1 to 500, or else 50) cuts each list after ranking, and the totals are uncut. `aisle` keeps
  the products that have stock there, which are still judged over all of their bins.

| `reason` | What staff can do |
|-|-|
| `no_difference` | Record a feature on which it differs from its look-alikes |
| `no_views` | Record its views |
| `no_shot` | Record another view, or move stock |

**A list that takes over 10 seconds, or over 200 MiB of memory, gets 422 `too_much_work`,** and never
a part of the ranking. Ask for one aisle at a time then, since a smaller `limit` saves no work. The
time is by the clock, so a busy server gets less far. Pickers are answered meanwhile. The work grows
with the products, times the stock around each. Timed by hand:

| Stock | The list |
|-|-|
| 20,000 products, ten to a bin, with no bin near another | 1 s, or 4 s with 32 of the longest features and 8 views |
| 1,000 look-alikes in one cabinet | 2 s, or 5 to 8 s with 32 of the longest features |
| 8,000 look-alikes in one cabinet | Refused |

## Marking a pair as unlike
A white bottle and a white cable of one brand look alike by their features, though nobody would mix
them up. Staff can mark such a pair, in either order. Going on from the example:

```sh
staff /products/blue/unlike/bold -X PUT
staff /products/bold/unlike    # {"unlike":["blue"]}
```

The two no longer count as look-alikes. They drop out of each other's answers, and don't sway each
other's photo, wanted photos or shots. No third product's answer changes, and `DELETE` on the same
path undoes it all. Products can be marked before they're in stock or look alike, and a mark lasts
until it's taken off or either product is deleted.

**A mark has no effect while one product's features are all among the other's, with the same
values,** since such a neighbor is always named (rule 10 in NOTES.md). It's still saved and listed.
To make it count, record a feature on which they differ, or give each one that the other lacks.

A product may have any number of marks. Timed by hand, 20,000 add about 5 ms to its answer. Deleting
one with 200,000 takes about 2 s, while other writes wait. A deletion that needs over 5 s gets 422
`over_cpu`, so take some marks off first.

## Routes
Pickers can use every GET but `/confusions` and `/shots`, and the rest are for staff. `GET /healthz` needs no
token. A write with an `idempotency-key` header is safe to send again for seven days. An error looks
like `{"error": "not_in_bin", "message": "…"}`.

| Route | What it does |
|-|-|
| `GET /bins/:bin/stock/:sku` | Gives the answer for that product in that bin |
| `PUT`, `GET`, `DELETE /products/:sku` | A product: a `name` that isn't blank, and `features`. A value has to fit in 100 bytes, both as it's sent and in lower case |
| `PUT`, `GET /products/:sku/views` | All of its `views`: up to eight, named as features are, each with one or more of its features. A feature that the product loses goes from them for good, as does a view left empty |
| `PUT`, `DELETE /products/:sku/unlike/:other` | Marks the pair as unlike, or takes the mark off, and replies 204. An unknown product or a mark that isn't there gets 404, and marking a product with itself gets 400 |
| `GET /products/:sku/unlike` | Lists the SKUs that it's marked with as `unlike`, sorted by bytes |
| `POST /products/:sku/photos?shows=a&view=b` | Uploads the body, a PNG, JPEG, GIF or WebP of up to 20 MiB. It shows the features of each `shows` and each `view`, and a view that the product lacks gets 400 `unknown_view`. Any other parameter gets 400 `unknown_name`, which names the first of them |
| `GET /products/:sku/photos` | Lists its photos, and says which are outdated |
| `GET`, `DELETE /products/:sku/photos/:id` | The picture itself |
| `PATCH /products/:sku/photos/:id` | Notes again what it shows: `{"shows": ["cap"]}` |
| `PUT`, `GET`, `DELETE /bins/:bin` | A bin: `aisle`, `along_cm`, `height_cm` and optionally `across_cm`. The reply has its stock |
| `POST /moves` | Moves `sku` out of the bin `from`, and into the bin `to`. Leave out `from` for new stock or if some stays behind, and `to` if it leaves the shelves |
| `GET /confusions?after=NEXT&limit=50` | Lists the `answers` that have something unresolved. Go on until `next` is null, even if a page is empty. Any other parameter gets 400 `unknown_name`, which names the first of them |
| `GET /shots?aisle=A&limit=50` | Ranks the shots to take, as above. Any other parameter gets 400 `unknown_name` |

Saving a product or a bin under a name that breaks the naming rule in NOTES.md gets 400
`bad_request`, with the field `sku` or `bin` and that rule, as a move does.

A move replies with new `answers`, for the stock that arrived and for its look-alikes around both
bins. A reply stops at 50 answers, or sooner once they have named 10,000 look-alikes in all, counting
each once for every bin that it's in. `also_affected` then has the bin and SKU of the rest. A page
of confusions has the same limits. A move can also change those products' wanted photos in bins that
are far away, which its reply doesn't list.

**A busy server may save a move and still reply 500 `unsure`.** So give each move an
`idempotency-key`. Sending it again under that key is safe, and the move is only made once.

### Idempotency keys
- **A key is remembered for seven days** from its first use, through restarts. After that it may
  count as new, so its write is made again. A key that an earlier release saved keeps its one day.
- **One staff name may use 1,000,000 keys in seven days.** Beyond that, a write with a new key gets
  429 `too_many`, and repeats still work.

Keys are held in memory, each with what its write replied. Measured by hand, and scaled up from
20,000 keys or more for the last two rows:

| A million keys for | Memory |
|-|-|
| Moves | 200 MB. They also take 230 MB of disk, and add 5 s to a start |
| Uploads that show one short feature | 500 MB |
| Saves of a product with 32 of the longest features, which is about the worst | 7 GB |

Each staff name can take that much. Keep the total under half of the server's memory, which is the
machine's unless you set `STET_MEMORY`. Writes get 507 once it's three quarters full.

### Pictures
A picture has to be whole. Its format's own structure, followed from the start, has to reach its end
within the file, with at least one byte of image data before that:

| Format | Its end | Its image data |
|-|-|-|
| PNG | The whole IEND chunk | In an IDAT chunk |
| JPEG | The end-of-image marker after the main picture's data, and not a thumbnail's | In a scan, after its header. Markers and their padding don't count |
| GIF | The trailer | In a data sub-block of an image |
| WebP | The length that its header declares | In a VP8, VP8L or ANMF chunk that lies within that length |

An upload that begins like one of these and isn't whole gets 415 `incomplete_picture`, and anything
else that isn't a picture gets 415 `bad_type`. Neither saves anything, or uses up its idempotency
key. Bytes after the end are allowed, and are kept, served and counted in the size.

That check has two limits:
- Pixels aren't decoded and checksums aren't checked, so a picture that's damaged inside is accepted.
- Photos that an earlier release saved stay as they are. One that's cut off or has no image data can
  still be sent to a picker, until staff delete it.

If a product is deleted while its picture is arriving, the upload gets 404, saves nothing and leaves
its key free. That's so even if an identical product has been saved under that SKU meanwhile.

## What's checked
A number in brackets is one of the rules in NOTES.md.

**Proved** of any two products, or any two bins:
- Marks aside, products look alike just when the two conditions above hold, and a red cap is never
  overlooked beside a blue one, if the products are otherwise the same.
- Looking alike is mutual, and a mark takes effect for both of its products or for neither [9].
- Bins are nearby just when they're in one aisle, and within reach in a straight line.

**Proved** of a picker's answer, for any stored products, photos, bins, stock and marks, and any reach
(src/answer_rules.stet, src/mark_rules.stet, src/picks.stet and src/wanted.stet):
- Every nearby look-alike is named, and no other product is [4]. Each comes with just the nearby
  bins that hold it, and just the features that it differs on.
- A marked pair aren't look-alikes, unless one's features are all among the other's, with the same
  values [10].
- A look-alike is ruled out if the photo shows a feature on which the two differ, and is otherwise
  unresolved [1].
- A nearby product whose features (one or more) are all among the product's, with the same values,
  is unresolved, even if the two are marked [10].
- There's a photo whenever the product has one that isn't outdated. Of those, it rules out the most
  look-alikes [2], and a tie goes to the fewest bytes and then to the lowest id [3].
- The chosen photo, and who's ruled out or unresolved, only change if the product, its photos or its
  nearby look-alikes do [8].
- If a wanted photo is added and nothing else changes, it's the one that's chosen, however large it
  is. It rules out the look-alikes that it was listed for, and all that were ruled out before [6].
- Every wanted photo is safe. If it's added just as it was asked for, at any size, and nothing else
  changes, every look-alike that was ruled out in any of the product's bins still is [6].
- The first wanted photo lists every unresolved look-alike that has a recorded difference [14], and
  none lists more.
- Whatever views are recorded, the whole answer stays the same [8].
- Marking a pair changes nothing in a third product's answer [8].
- Once a mark is taken off, every answer is as if it had never been made [19].

**Proved** of one product's shot, given the views that were found for it (src/shot_rules.stet).
Finding its views, and building the two lists, are only tested.
- A shot shows just the features of its one or two views.
- If it's added just as listed, at any size, it settles as many confusions in each bin as `by_bin`
  says, and brings none back. Other products may get photos meanwhile, but nothing else may change.
  `settled` is the sum of `by_bin` [15].
- A product with confusions either has a shot or is stuck, and one with none is neither. `settled`
  and `left` add up to all of its confusions [16].
- No other safe shot settles more, and a stuck product has none that settles any [16].

**Proved** of changes:
- A move takes the product out of one bin and puts it in the other, and changes nothing else. It's
  only refused if `from` and `to` are the same, the product or the new bin doesn't exist, or the
  product isn't in the old bin. Saving it can still fail, as on a full disk.
- A move's reply lists the stock that arrived and its look-alikes around both bins, and nothing
  else. Each answer in it is the one that a picker would get from the same shelves.
- Neither that reply nor a page of confusions goes past 50 answers, or past the answer that brings it
  to 10,000 named look-alikes. A move leaves no answer out before then.
- Every route keeps these rules, which are also checked at every write:
  - A product keeps its hidden id until it's deleted. That a successor gets another id, and that an
    upload compares them, are only tested.
  - A photo has its product, and its picture is never replaced.
  - Stock has its product and its bin.
  - A view has its product, one or more of that product's features, and no others [17].
  - A mark is between two different products that exist [20].
- Every route that writes is for staff [7], as are `/confusions` and `/shots`. Only `/healthz` is
  open to strangers. Telling staff, pickers and strangers apart by their tokens is only tested.

**Where the proofs stop:**
- They go by what staff recorded. A photo "shows" whatever it was noted as showing, and two values
  differ if their stored text does, even if staff meant the same thing.
- They say that an answer is right if it's given. A request may still panic or time out.
- For answers, moves, marks and shots, they cover the work on the stored data. Reading the request
  and sending the reply are only tested.
- The proof that a wanted photo is chosen [6] assumes that the same neighbors are found after the
  upload.
- They take the store, its indexes and the HTTP library on trust.

**Only tested:**
- That routes store what they were sent, answer from the latest shelves with the operator's reach
  [5], and send that answer whole; and the list of confusions. These are compared with a plain model
  (src/model.tests), on fixed and random histories that use every route that writes.
- That moving another kind of product leaves the rest of an answer alone, including its order and
  its wanted photos [8].
- That a picker who asks during a move gets the old answer or the new, and afterward the new [5].
- That every product's shot or reason reaches its list [16], in order and cut by `limit` and `aisle`;
  which reason it gets; and how ties between shots are broken. These are compared with the model too.
- That views are stored as they were sent, and lose no more than their product does. That an upload
  shows what its views had when it began.
- That the routes make and take off just the mark that they're given, list marks in order, and keep
  them through saves, moves and restarts.
- That a product with 20,000 marks can be answered for, have them listed, and be deleted.
- That pickers are answered while a list of shots is made, and that one over either limit is refused
  [18].
- That ids follow the order of upload [3].
- That wanted photos are in order, that none is listed twice or has a needless feature, and that
  other bins only replace one if it's unsafe, by one that settles as much.
- That values count as the same if they differ only in case (by Unicode's default rules), in extra
  spaces or in invisible characters. That includes values saved by an earlier release.
- That a product can be sent back as it was read, and stays the same [13]. That each value is kept
  in 1 to 100 bytes is checked on every save.
- That a photo is outdated if what it shows changed while it was being uploaded.
- That an upload gets 404 if its product is deleted meanwhile, whatever is saved in its place [21].
- That a picture is saved just when it's whole [11], on drawn files of each format, with and without
  image data, cut at every byte. Only that reading its structure never panics is proved.
- That a refused upload saves nothing, and a repeated one is saved once [12]. That includes uploads
  that overlap, crashes, and a repeat of an upload that an earlier release saved.
- That an upload, a move or a save that's repeated within seven days isn't made again, through
  crashes and power failures [12]. That a staff name gets 120,000 keys. The whole 1,000,000, and the
  429 after them, are in slow/million_keys.py, which is run by hand.
- That saving under a bad SKU or bin gets the same refusal as a move does, and that a product's name
  can't be blank.
- That an upload or a list of confusions with an unknown parameter is refused.
- That the pages of confusions list each one once, keep to `limit`, and do limited work in a crowd.
- That acknowledged photos and moves outlast crashes, power failures and full disks [7].
- That a caller needs a token, and that only a staff token makes them staff [7].
- The largest photo, and cabinets of 1,000 look-alikes with the longest features and the most
  differences. Timed by hand, an answer there takes under half a second, and a move or a page of
  confusions a few seconds at most. That includes a product that's in all 1,000 bins.

An answer that wants photos reads the stock around all of its product's bins, and a move's reply can
have 50 such answers. One took about 4 seconds where each of the 50 was in 100 aisles, beside 10,000
products in all.
