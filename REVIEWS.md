# Reviews

## 2027-01-07, at 8a31efa
One bug, which is about time. No wrong answer or crash was found, apart from what the rules allow.

### Tried
- 400 random towns with centerlines, a window, and repeated and shuffled rows, against a model that
  was written from README.md. The counts were equal, and the shares agreed with a sample of points.
- 2,500 runs with extreme options, fixes a microsecond or a month apart, and lanes 2 cm wide.
- 24 spellings of a time for `--from`, and empty, one-instant and backward windows.
- Files cut short, joined, or with a BOM, CRs, stray quotes or repeated columns. Odd lane names.
  Input from pipes, `--out` as a link to an input, and a full disk.
- A truck parked for a day, 2,000 passes over one lane, and long lanes at several angles.

### Bug: long, finely drawn lanes take minutes if they run nearly east-west
**Input.** 200 straight lanes, each 2 km long with a corner every 2 m, and 0.1° off due east, as in a
grid town. Each is plowed six times, which makes 301,200 fixes. Run this as `python3 town.py 0.1`,
and then `tmp/main --lanes lanes.geojson --trucks trucks.csv --out map.ppm fixes.csv`:

    import json, math, random, sys, time
    random.seed(1)
    c, s = (f(math.radians(float(sys.argv[1]))) for f in (math.cos, math.sin))
    at = lambda x, y: [round(-93 + (x*c - y*s) / 78847, 8), round(45 + (x*s + y*c) / 111132, 8)]
    lanes, rows = [], ["truck,time,lat,lon,blade"]
    for k in range(200):
        ring = [at(x, 50*k - 1.75) for x in range(0, 2001, 2)]
        ring += [at(x, 50*k + 1.75) for x in range(2000, -1, -2)]
        shape = {"type": "Polygon", "coordinates": [ring + ring[:1]]}
        lanes.append({"type": "Feature", "id": k, "properties": {}, "geometry": shape})
        for lap in range(6):
            for i in range(251):
                lon, lat = at(8*i + random.gauss(0, 1), 50*k + random.gauss(0, 1))
                t = time.gmtime(1799294400 + (k % 10 * 6 + lap) * 500 + i)
                rows.append(f"T{k // 10},{time.strftime('%FT%TZ', t)},{lat},{lon},down")
    json.dump({"type": "FeatureCollection", "features": lanes}, open("lanes.geojson", "w"))
    open("fixes.csv", "w").write("\n".join(rows) + "\n")
    open("trucks.csv", "w").write("truck,blade_width\n" + "".join(f"T{k},3.5\n" for k in range(20)))

**Right answer.** The list in a few seconds. The same town turned by a right angle (`town.py 90.1`)
takes 2 s, and README.md gives 10 to 20 s for 29 times as many fixes.

**What it did.** It took about 110 s on four cores, for the same shares to within 0.0001. With
positions rounded to 7 decimals it's about 30 s. Just four such lanes of 5 km, 0.03° off, take 16 s,
against 0.14 s when turned.

### For the owner to decide
These follow from rules in README.md or NOTES.md, but could hurt a user. Each was seen, with exit 0.
1. **Fixes outside the window can wipe out the good ones inside it.** The open question in NOTES.md
   gives only the side of this that helps. A receiver repeats a stale place 5 km away each second
   for the hour before `--from`, and then logs 126 good fixes along a 1 km lane. All 126 are
   dropped, and the lane reads 0.0000 with no nearest truck. With the file cut by hand, it's cleared.
   Wrong fixes inside can win too. With 60 of them before `--from` and 4 after, 300 m off, and then
   10 good ones, the wrong street is cleared and the plowed one reads 0.0000. Cut by hand, it's the
   other way round. If the ticket's "left out" was meant to cover the search for jumps, this is a bug.
2. **A centerline that's drawn twice, with different positions, can leave its lane at 0.** Draw one
   straight line with a position every 10 m, and again with one every 5 m. A truck that plows right
   along it, with a fix each second, has every hop in doubt, and the lane reads 0.0000. Both paths
   are the same ground. Only NOTES.md hints at this, and README.md's limits don't.
3. **With sparse fixes, one that's far off is no jump.** At 10 s apart, a fix 210 m to the side is
   kept. The 100 m lane that was plowed reads 0.0202, and one that wasn't reads 0.0645.
4. **A truck that plows against the traffic clears the other lane.** Driving east in the westbound
   lane, with centerlines, takes the eastbound one off the list, and no hop is unmatched or doubtful.
   README.md gives this limit, but nothing in the output shows when it has happened.

## 2027-01-07, at 8fbad8a
A second review of the same code, which looks where the first didn't. Two bugs: a wrong list on rare
input, and minutes of work. No crash was found. The first review's findings weren't tried again.

### Tried
- 600 random towns with holes, gaps and a window, some across the 180th meridian. The nearest truck,
  its distance and the map's pixels agreed with a model, on maps from 1 by 1 to 900 by 700.
- 400 exact, straight drives with stops, uneven times and `--gps-error` from 0 to 100. Each cleared
  its lane, and nothing beside or past it. Up to 20 fixes a second, and 4 to 6 decimals.
- 600 random grids with the centerlines and rows shuffled and repeated, which changed nothing, and
  with the lanes shuffled (see 3 below).
- Centerlines with dead ends, turning circles, lay-bys, breaks and the wrong direction, and with the
  blade raised for a crossing. Fixes 10 to 120 s apart on finely drawn lines.
- A 20,000 by 20,000 map, 5,000 files of fixes, a lane with 2,500 holes or 5,000 parts, `--out` as a
  hard link or as standard input's file, repeated options, stray lanes, and a fleet in its yard.

### Bug 1: a stray lane that's first in the file can make plowed lanes read 0
**Input.** A town that lies across 90° west, as Memphis does. One lane has lost the minus sign of its
longitudes, and it's first in the file. A truck plows the three other lanes from end to end. Run this
as `python3 stray.py first`, and then
`tmp/main --lanes lanes.geojson --trucks trucks.csv --out map.ppm fixes.csv`:

    import json, sys
    def lane(name, west, east, south):
        ring = [[west, south], [east, south], [east, south + 3e-5], [west, south + 3e-5], [west, south]]
        return {"type": "Feature", "id": name, "geometry": {"type": "Polygon", "coordinates": [ring]}}
    town = [lane("West", -90.003, -90.001, 43), lane("Middle", -90.001, -89.999, 43),
            lane("East", -89.999, -89.997, 43)]
    stray = [lane("Stray", 90.0003, 90.001, 43.001)]
    lanes = stray + town if sys.argv[1] == "first" else town + stray
    json.dump({"type": "FeatureCollection", "features": lanes}, open("lanes.geojson", "w"))
    open("trucks.csv", "w").write("truck,blade_width\nA,3.6\n")
    open("fixes.csv", "w").write("truck,time,lat,lon,blade\n" + "".join(
        f"A,2027-01-07T04:{t // 60:02}:{t % 60:02}Z,43.000015,{-90.004 + t / 1e4:.4f},down\n"
        for t in range(81)))

**Right answer.** Only Stray is listed, and no fix is dropped. NOTES.md says that with a stray lane
far to the east or west, "the shares are still right". `stray.py last` gives that answer.

**What it did.** It dropped 37 of the 81 good fixes, listed two cleared lanes, and exited with 0:

    share   lane    nearest truck      distance
    0.0000  Stray   A              14676843.9 m
    0.0000  Middle  A                     0.0 m
    0.0000  East    A              29353932.4 m

It's rare. The same slip in the example town, at 92° west, leaves its shares as they were.

### Bug 2: parked trucks take minutes, if the streets don't run due north and east
**Input.** 50,176 lanes of 100 m, in a grid that's turned by 30°. 100 trucks stand in one yard for
eight hours with their blades up, and log a fix each second, 2.9 million in all. That's what a window
holds if the snow stopped after the plows came in. Run this as `python3 yard.py 30`, and then the
command above:

    import json, math, random, sys, time
    random.seed(1)
    c, s = (f(math.radians(float(sys.argv[1]))) for f in (math.cos, math.sin))
    at = lambda x, y: [round(-93 + (x*c - y*s) / 78847, 7), round(45 + (x*s + y*c) / 111132, 7)]
    lanes = []
    for x in range(0, 11200, 100):
        for y in range(0, 11200, 100):
            for w, h in (100, 3.5), (100, -3.5), (3.5, 100), (-3.5, 100):
                ring = [at(x, y), at(x + w, y), at(x + w, y + h), at(x, y + h), at(x, y)]
                lanes.append({"type": "Feature", "geometry": {"type": "Polygon", "coordinates": [ring]}})
    json.dump({"type": "FeatureCollection", "features": lanes}, open("lanes.geojson", "w"))
    open("trucks.csv", "w").write("truck,blade_width\n" + "".join(f"T{k},3.5\n" for k in range(100)))
    with open("fixes.csv", "w") as file:
        file.write("truck,time,lat,lon,blade\n")
        for k in range(100):
            for t in range(8 * 3600):
                lon, lat = at(random.gauss(1225 + k % 10 * 5, 1.5), random.gauss(1205 + k // 10 * 10, 1.5))
                file.write(f"T{k},{time.strftime('%FT%TZ', time.gmtime(1799294400 + t))},{lat},{lon},up\n")

**Right answer.** The list in a few seconds. The same town unturned (`yard.py 0`) takes 1 s, and
README.md gives 10 to 20 s for as many lanes and three times as many fixes.

**What it did.** It took 165 s on four cores. It's 63 s if the fixes wander slowly, and 1 s with
`--threshold 0`, which lists nothing. Unlike the first review's bug, these lanes are plain rectangles,
and nothing is plowed.

### For the owner to decide
No rule forbids these, but they could hurt a user. Each was seen, with exit 0.
1. **With centerlines, a short side trip can vanish, and the counts don't show it.** Waypoints are
   20 m apart by default, and the fixes between them are ignored. With an exact fix each second, a
   15 m dead end that's plowed in and out at 5 m/s reads 0.0000. A turning circle of radius 8 m that's
   plowed three times round reads 0.2097, against 0.9589 without centerlines. No hop is unmatched or
   doubtful. README.md's limits warn only of fixes that are far apart.
2. **A second `--lanes` replaces the first, with no warning.** Split the example's lanes into two
   files and give both, as one may with the fixes. At `--threshold 0.5`, one lane is listed where four
   should be. The only sign is "1 of 6" in the counts.
3. **With centerlines, the lanes' order can change a share.** It did in 3 of the 600 grids, once from
   0.1758 to 0.7537. Each had a street whose two directions are drawn on one line, and a truck that
   turned back on it, so that two choices of spots had the same total. A way was in doubt with one
   choice and not with the other. No rule says which wins, so either answer is allowed.
4. **Two stray quotes in a column that's ignored swallow the rows between them.** Add a `note` column
   to the example's fixes, with `"wing` in row 10 and `12"` in row 60. That's valid CSV for one long
   note, so 50 fixes are lost, and 7 lanes are under 0.5 where 4 should be.
