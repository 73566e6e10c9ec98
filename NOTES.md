# Notes

## Open questions
None.

## Rules that must always hold
1. I'm never told that a photo rules out a neighbor, unless it shows a feature on which the two
   products differ.
2. No other photo of my product, as it looks today, rules out more look-alikes than the one I get.
3. Of equally useful photos, I get the smallest, and of those the one that was uploaded first.
4. Every nearby look-alike that my photo doesn't rule out is named in the answer.
5. Once stock has moved, I never get a choice that was made for the old shelves.
6. If we take a photo that the service asked for, it settles the confusions that it was listed for,
   and brings back none in that bin, whatever its size and whatever else it shows. If it shows just
   what was asked for, it brings back none in any bin.
7. A photo or a move that was acknowledged is never lost, and only staff can change anything.
8. My answer is never changed by a product that isn't a look-alike of mine, wherever it's shelved,
   nor by a mark between two other products, nor by recording views.
9. Looking alike is mutual.
10. A nearby product whose recorded features are all among mine, with the same values, is always
    named, even if we're marked as unlike. Any other marked pair aren't look-alikes.
11. An upload that's cut off is never saved, wherever the cut falls, and nor is a file with no image
    data. A whole picture is never refused as cut off.
12. A refused upload changes no answer, and an upload or a move that's repeated under its
    idempotency key within seven days is made only once.
13. Any product that I save can be sent back as I read it, by its name and features, and stays the
    same.
14. The first wanted photo settles all that a photo can in its bin.
15. If we take any listed shots just as listed, in any order and of any size, with nothing else
    changed, each settles exactly as many confusions as it said, and none comes back in any bin.
16. Every product that has a confusion belongs to just one of the lists of shots and stuck products,
    and no safe shot of it settles more than the list says.
17. A view has one or more features, and only ones that its product has.
18. Pickers never wait for the list of shots, and it never ranks just part of the stock.
19. Once a mark is taken off, every answer is as if it had never been made.
20. A mark is between two different products that both exist, and either order names it.
21. A photo only ever belongs to the product that its upload began for.

## Other rules
Products, bins and names:
- A product has 1 to 32 features, and a name of up to 200 bytes. The name is kept as it's sent, but
  can't be only spaces or invisible characters.
- A feature's name is up to 64 lower-case letters, digits or underscores. Its value is kept with
  single spaces and without invisible characters, and can't be only those. A value that's too long
  gets a 400 that names its feature.
- A blank name or an overlong value that an earlier release saved still reads back and is used, but
  has to be replaced when its product is next saved.
- An SKU, a bin or an aisle is named by up to 64 letters, digits, dots, hyphens or underscores, with
  no dot first. Case matters in an SKU and a bin, but an aisle is kept in upper case.
- A save's bad SKU or bin is refused before its body is looked at. But some names never reach a
  route, and so don't get the naming rule. A path gets 400 `odd_path` if it has a control byte, or
  just `.` or `..` between slashes, backslashes or semicolons, and 414 if it's over 4,096 bytes.
- A bin's coordinates are whole centimeters, from 0 to 1,000,000.
- A bin may hold several products, and a product may be in several bins. Quantities aren't kept.
- A product or a bin can't be deleted while it has stock. Deleting a product deletes its photos.
- Marking an unknown SKU with itself gets 404, as does taking off a product's mark with itself.

Answers and lists:
- A feature that the neighbor has no value for doesn't rule it out, since nobody knows what the
  neighbor looks like there.
- Look-alikes and their bins are named in order along the aisle, and then by bin and by SKU.
- An unsafe wanted photo takes on the features of each photo that it might displace, and then drops
  those that it doesn't need. So it may settle more, and needn't be the smallest safe photo.
- A move that's repeated under its idempotency key replies with the answers as they are now.
- A page of confusions has a `limit` of 1 to 50. It ends sooner if its products have much stock
  around their other bins, or many marks.
- Views are read back in order of name, and a shot's `views` and `by_bin` are in that order too.
- For a list of shots, an `aisle` or a `limit` that's empty gets 400, as does an `aisle` that
  couldn't be an aisle's name.

Uploads:
- A photo can only show features that its product has, and may show none.
- An upload is noted with the values and the views that its product had when it began, however long
  its picture takes. It's refused if the product lacks one of those features once it has arrived.
- A file begins like a picture once it has its format's whole signature: 8 bytes for a PNG, 3 for a
  JPEG, 6 for a GIF and 12 for a WebP. Anything shorter gets `bad_type`.
- A GIF with anything but zeros between its blocks isn't whole, since its structure can't be
  followed.
- A JPEG's scan lasts until the next segment, so stray bytes after that aren't image data.
- Any byte in a WebP's VP8, VP8L or ANMF chunk counts as image data, even in a frame's own header.
  The chunk's byte of padding needn't be within the declared length.
- An upload's 201 has the picture's hash in the header `x-picture-sha256`.
- An upload that's refused because its product changed, filled up or was deleted while the picture
  was arriving has the header `x-partly-done`, though nothing of it is kept.
- Two replies come before the 404 for a product that's deleted during an upload. A file that isn't a
  whole picture gets its 415. And if another request has used the upload's key by then, the upload
  gets that one's reply, or 409 `key_reused`.
