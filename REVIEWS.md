# Reviews

## 2027-01-07, at 8a31efa
One bug, which is about time. No wrong answer or crash was found, apart from what the rules allow.

### Tried
- 400 random towns with centerlines, a window, and repeated and shuffled rows, against a model that
  was written from README.md. The counts were equal, and the shares agreed with a sample of points.
- 2,500 runs with extreme options, fixes a microsecond or a month apart, and lanes 2 cm wide.
- 24 spellings of a time for `--from`, and empty, one-instant and backward windows.
- Files cut short, joined, or with a BOM, CRs, stray quotes or repeated columns. Odd lane names.
  Input from pipes, `--out` as a link to an input, and a full disk.
- A truck parked for a day, 2,000 passes over one lane, and long lanes at several angles.

### Bug: long, finely drawn lanes take minutes if they run nearly east-west
**Input.** 200 straight lanes, each 2 km long with a corner every 2 m, and 0.1° off due east, as in a
grid town. Each is plowed six times, which makes 301,200 fixes. Run this as `python3 town.py 0.1`,
and then `tmp/main --lanes lanes.geojson --trucks trucks.csv --out map.ppm fixes.csv`:

    import json, math, random, sys, time
    random.seed(1)
    c, s = (f(math.radians(float(sys.argv[1]))) for f in (math.cos, math.sin))
    at = lambda x, y: [round(-93 + (x*c - y*s) / 78847, 8), round(45 + (x*s + y*c) / 111132, 8)]
    lanes, rows = [], ["truck,time,lat,lon,blade"]
    for k in range(200):
        ring = [at(x, 50*k - 1.75) for x in range(0, 2001, 2)]
        ring += [at(x, 50*k + 1.75) for x in range(2000, -1, -2)]
        shape = {"type": "Polygon", "coordinates": [ring + ring[:1]]}
        lanes.append({"type": "Feature", "id": k, "properties": {}, "geometry": shape})
        for lap in range(6):
            for i in range(251):
                lon, lat = at(8*i + random.gauss(0, 1), 50*k + random.gauss(0, 1))
                t = time.gmtime(1799294400 + (k % 10 * 6 + lap) * 500 + i)
                rows.append(f"T{k // 10},{time.strftime('%FT%TZ', t)},{lat},{lon},down")
    json.dump({"type": "FeatureCollection", "features": lanes}, open("lanes.geojson", "w"))
    open("fixes.csv", "w").write("\n".join(rows) + "\n")
    open("trucks.csv", "w").write("truck,blade_width\n" + "".join(f"T{k},3.5\n" for k in range(20)))

**Right answer.** The list in a few seconds. The same town turned by a right angle (`town.py 90.1`)
takes 2 s, and README.md gives 10 to 20 s for 29 times as many fixes.

**What it did.** It took about 110 s on four cores, for the same shares to within 0.0001. With
positions rounded to 7 decimals it's about 30 s. Just four such lanes of 5 km, 0.03° off, take 16 s,
against 0.14 s when turned.

### For the owner to decide
These follow from rules in README.md or NOTES.md, but could hurt a user. Each was seen, with exit 0.
1. **Fixes outside the window can wipe out the good ones inside it.** The open question in NOTES.md
   gives only the side of this that helps. A receiver repeats a stale place 5 km away each second
   for the hour before `--from`, and then logs 126 good fixes along a 1 km lane. All 126 are
   dropped, and the lane reads 0.0000 with no nearest truck. With the file cut by hand, it's cleared.
   Wrong fixes inside can win too. With 60 of them before `--from` and 4 after, 300 m off, and then
   10 good ones, the wrong street is cleared and the plowed one reads 0.0000. Cut by hand, it's the
   other way round. If the ticket's "left out" was meant to cover the search for jumps, this is a bug.
2. **A centerline that's drawn twice, with different positions, can leave its lane at 0.** Draw one
   straight line with a position every 10 m, and again with one every 5 m. A truck that plows right
   along it, with a fix each second, has every hop in doubt, and the lane reads 0.0000. Both paths
   are the same ground. Only NOTES.md hints at this, and README.md's limits don't.
3. **With sparse fixes, one that's far off is no jump.** At 10 s apart, a fix 210 m to the side is
   kept. The 100 m lane that was plowed reads 0.0202, and one that wasn't reads 0.0645.
4. **A truck that plows against the traffic clears the other lane.** Driving east in the westbound
   lane, with centerlines, takes the eastbound one off the list, and no hop is unmatched or doubtful.
   README.md gives this limit, but nothing in the output shows when it has happened.
