# Photos for Look-Alike Products

An HTTP photo store that serves a warehouse picker the one picture that best tells a product from
the look-alikes shelved around it.

A photo rules out a neighbor only if it shows a feature on which the two products differ. The
picker gets the photo that rules out the most, with ties going to the smaller file and then to the
earlier upload. The answer names every look-alike that's left, and the new photos that would settle
them. NOTES.md says what counts as nearby.

Two products look alike when both of these hold:
1. The features recorded for both are more than half of the features of whichever product has
   fewer. Exactly half isn't enough, even if they differ on nothing.
2. They differ on just one of those shared features, or agree on at least half.

The service judges only by what's recorded, so true look-alikes described under mostly different
feature names are missed. Give products of one kind the same feature names, and enough of them: a
product with only a color recorded looks like anything that has a color.

## Running it

    stet build
    STAFF_TOKENS=ann:[REDACTED] PICKER_TOKENS=bo:[REDACTED] tmp/main

| Setting | Meaning | Default |
|-|-|-|
| `STAFF_TOKENS`, `PICKER_TOKENS` | Bearer tokens, as `name:token` pairs with commas between | required |
| `NEARBY_CM` | How far apart two bins in an aisle can be, and still be nearby | 150 |
| `DATA` | The folder for the data and the photos | `data` |
| `HOST`, `PORT` | Where it listens | 127.0.0.1, 8080 |
| `HOSTS` | The names that it's called by, once it's deployed | |

## An example
Staff shelve three inks, and upload a photo (any `cap.png`) of the red one's cap:

```sh
staff() { path=$1; shift; curl -s "127.0.0.1:8080$path" -H 'authorization: Bearer [REDACTED]' "$@"; }
staff /bins/A1 -X PUT --json '{"aisle": "A", "along_cm": 0, "height_cm": 120}'
staff /products/red -X PUT --json '{"name": "Red ink", "features": {"cap": "red", "tip": "fine"}}'
staff /products/blue -X PUT --json '{"name": "Blue ink", "features": {"cap": "blue", "tip": "fine"}}'
staff /products/bold -X PUT --json '{"name": "Bold ink", "features": {"cap": "red", "tip": "broad"}}'
for sku in red blue bold; do staff /moves --json '{"sku": "'$sku'", "to": "A1"}'; done
staff '/products/red/photos?shows=cap' --data-binary @cap.png

curl -s 127.0.0.1:8080/bins/A1/stock/red -H 'authorization: Bearer [REDACTED]'
```

That last request is the scanner's. It gets this *answer*, and shows the picture at `photo.url`:

```json
{
  "bin": "A1", "sku": "red", "name": "Red ink", "features": {"cap": "red", "tip": "fine"},
  "photo": {"id": "…", "url": "/products/red/photos/…", "bytes": 5120, "shows": {"cap": "red"}, "is_outdated": false},
  "ruled_out": [{"sku": "blue", "name": "Blue ink", "bins": ["A1"], "differs_on": ["cap"]}],
  "unresolved": [{"sku": "bold", "name": "Bold ink", "bins": ["A1"], "differs_on": ["tip"]}],
  "wanted_photos": [{"shows": {"cap": "red", "tip": "fine"}, "settles": ["bold"]}]
}
```

- `photo` is null if the product has no photo, or only outdated ones.
- `wanted_photos` are alternatives. Only one picture is shown, so each also rules out all that the
  present one does. The first settles the most, and the rest may be easier to take.
- If a look-alike's `differs_on` is empty, no photo can help until staff record a difference.

## Routes
Pickers can use every GET but `/confusions`, and the rest are for staff. `GET /healthz` needs no
token. A write with an `idempotency-key` header is safe to send again. An error looks like
`{"error": "not_in_bin", "message": "…"}`.

| Route | What it does |
|-|-|
| `GET /bins/:bin/stock/:sku` | Gives the answer for that product in that bin |
| `PUT`, `GET`, `DELETE /products/:sku` | A product: `name` and `features` |
| `POST /products/:sku/photos?shows=a&shows=b` | Uploads the body, a PNG, JPEG, GIF or WebP of up to 20 MiB |
| `GET /products/:sku/photos` | Lists its photos, and says which are outdated |
| `GET`, `DELETE /products/:sku/photos/:id` | The picture itself |
| `PATCH /products/:sku/photos/:id` | Notes again what it shows: `{"shows": ["cap"]}` |
| `PUT`, `GET`, `DELETE /bins/:bin` | A bin: `aisle`, `along_cm`, `height_cm` and optionally `across_cm`. The reply has its stock |
| `POST /moves` | Moves `sku` out of the bin `from`, and into the bin `to`. Leave out `from` for new stock or if some stays behind, and `to` if it leaves the shelves |
| `GET /confusions?after=NEXT&limit=50` | Lists the `answers` that have something unresolved. Go on until `next` is null, even if a page is empty |

A move replies with new `answers`, for the stock that arrived and for its look-alikes around both
bins. If there are over 50, `also_affected` has the bin and SKU of the rest.

## What's checked
**Proved,** for any product, photos and list of neighbors:
- Two products only look alike if they share over half of the features of the one that has fewer.
  If they do share that many, and differ on none, they look alike.
- Looking alike is mutual.
- A neighbor that isn't a look-alike changes neither the photo, nor who's ruled out or unresolved.
- A neighbor whose features (one or more) are all among the product's, with the same values, is
  listed as unresolved.
- A neighbor is only called ruled out if the photo shows a feature on which the two differ, and
  every other look-alike is listed as unresolved.
- A photo is chosen whenever there's one that isn't outdated. Of those, it rules out the most
  look-alikes, and a tie goes to the fewest bytes and then to the lowest id.
- A wanted photo would rule out the look-alikes that it's listed for, and all that are ruled out
  now. Every unresolved look-alike with a recorded difference is listed under some wanted photo.

**Proved** of the stored data, taking the store library on trust:
- A move that succeeds takes the product out of one bin and puts it in the other, and moves nothing
  else.
- No route leaves a photo without its product, or stock without its product or bin.

**Only tested:**
- How many differences look-alikes may have, finding the nearby ones, turning a choice into the
  reply, the list of confusions, and choosing again after each change. These are compared with a
  plain model, on random histories.
- That ids follow the order of upload, and that the first wanted photo settles the most.
- That acknowledged photos and moves outlast crashes, power failures and full disks.
- That only staff can write, and strangers can't read.
- The largest photo, and a cabinet of 1,000 look-alikes with the longest features. There an answer
  takes under half a second, and a move a few seconds.
