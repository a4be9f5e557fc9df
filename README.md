# Animated Trek Map

This page makes a forty-second film of a trek, such as a trekking company might show for each of its itineraries. You draw the route, or open a GPS recording of it. In the film, a marker travels the route day by day, the names of the camps and passes appear as it reaches them, and a height profile grows below the map.

It runs in the browser, with no server, and keeps your treks there. It's written in Stet, whose pages are experimental, and it has been tried only in Chromium.

## Making a film

1. **Start a trek.** Press **New trek** to draw one, or **Open a file** for one that was recorded as GPX.
2. **Draw the route.** Each stroke or click adds a leg and a stop. End on an earlier stop to return to it, or press **Walk back**. **Adjust** moves stops and bends, and adds new ones.
3. **Name the stops,** and enter their heights and days. Select one to set its kind and its name's priority.
4. **Set the timing.** The timeline has a *clip* for each leg, and for the pause at each stop. Drag a clip's edge, or type its length. It's then *held*, and the *free* clips share what's left.
5. **Check the names.** Any name that has no clear space is reported above the map, and in the Names tab.
6. **Press Export video.** That saves a WebM file, at 1920 × 1080 and 30 frames a second.

Press `?` for the keys, which can reach every stop and bend.

### An example

1. Run `stet run --watch` in this folder, and open http://127.0.0.1:8080. A first visit shows the sample trek, "Everest and the Gokyo Lakes". Below its title, it says "12 days · 98.4 km · 3,594 m of climbing".
2. In the Stops tab, change Base Camp's height from 5364 to 5400, and press Enter. The climbing becomes 3,630 m.
3. Above the timeline, it now says that the "Pause at Base Camp" is 0.5 s. Type 4 there, and press Enter. Day 6 grows from 3.33 s to 6.60 s, and every other day shrinks to about 3 s.
4. Press **Export video**. Once it has made all 1200 frames, it says "The video is in your downloads." The file is "Everest and the Gokyo Lakes.webm", and it lasts 40 seconds.

To put the page on a site of your own, run `stet release`, which writes it to site/dist.

## What is proved, and what is only tested

It's proved, for every trek, that the film lasts forty seconds, and that the marker reaches each stop on the frame where its pause begins. It's proved that names never jump or overlap, that they keep off the trail ahead, and that a name with no room is reported. It's also proved that saving or deleting one trek changes no other.

The shape of the line, its lanes, the reading of GPX files, and the video itself are only tested.

The proofs are about the rules that work out what each frame shows, and how a trek or the list of treks changes. So they all have two gaps. It's only tested that the page's controls use those rules, and that it paints, lists and stores their answers. And no proof here rules out a panic, where the code stops with an error and gives no answer.

The rest of this file gives every rule, under its subject. Each subject begins with **what must always hold**, first where that's proved and then where it's only tested. Take its other rules as only tested. Sizes are in pixels of the map, which is 1,280 wide.

## Timing

**Always, and proved**

- **The length stays fixed.** The timeline has 1,200 frames, with no gap, and no clip is under 6 frames, which is a fifth of a second. It's only tested that playback and the exported video last 40 seconds.
- **The marker reaches each stop on the frame where its pause begins.** On every earlier frame, it has some of the trail still to go. Throughout the pause it's exactly on the stop, at the stop's height, and it never goes backward. It's only tested that it's painted there, on the map and on the profile, and that the caption has that stop's day, name and height.
- **Stretching a clip shares the rest among the others.** The clip gets the length that was asked for, counting any rest days, unless that's too short or the free clips have no more to give. Other held clips stay held, if they fitted and another clip is free. Each free clip gets its share of the spare time, to within a frame. Working out those shares is only tested, and so is turning a drag or typed seconds into frames.
- **A stretch or a release changes nothing in a trek but its holds.** Releasing one clip changes no other hold that the timeline shows.

**Other rules**

- Each day gets the same time, or time by distance if you choose. Pauses take 30% of a day, up to 1.5 seconds each. A first day with no walking gets only a pause, and a day with too many stops for its share borrows from the others.
- Stretching the last free clip, or typing its length, releases the others, with no message.
- If adding or removing a stop, or showing rest days, leaves holds that can't all be kept, the longest are set aside, with no message. They come back if a later change makes room, but the next stretch or release forgets them.
- A route has at most 100 stops, since no more clips would fit.

## Days and rest days

A stop's day is the day that it's reached. A *rest day* is a day between two stops' days on which no stop is reached, and it's spent at the earlier stop. The film shows it only if **Show rest days** is ticked, in the Trek tab.

**Always, and proved**

- **Days never run backward,** along a route or from one frame to a later one.
- **With the box ticked, each rest day has a second,** and no other day is taken for one. If forty seconds can't hold that, they're all shortened alike, to the most whole frames that leave every clip its fifth of a second.
- **The marker never moves on a rest day.** However clips are stretched, rest days come in order at the end of the earlier stop's pause, after at least 6 frames of its own day.
- **With the box clear, a day with no stop gets no screen time.** Each frame has the day of the stop that the marker is at or heading for.

**Other rules**

- Changing a stop's day carries later stops along.
- The box starts clear, and is kept with the trek. While it has the focus, Space ticks or clears it, and doesn't play.
- Ticking it changes nothing in a film that has no rest day, and it never changes the profile or the totals. The walking days share the time that the rest days leave.
- A rest day's caption has that day's number and color, the stop's height and distance, and "Rest day at Dingboche", or just "Rest day" if the stop has no name. The marker keeps the color of the day that it arrived.
- The row of days lists each rest day, with its length. That's in small type, so pointing at one shows it too.
- A pause's length is shown with its rest days. Only the part before them is stretched and held, so clearing the box takes them off it.
- The Trek tab says when rest days are shortened. With three stops, that begins at 40 rest days. With over 70 stops, there may be no frame for them at all.

**Limits**

- A day that was walked is shown as a rest day if it has no stop, as when its file is missing, its camp is removed, or a point is dated days ahead.
- Typing too early a day pulls the earlier stops back to it, and correcting it leaves them there. Undo restores them.

## Names

**Always, and proved**

- **Names never jump.** Each named place has just one label, however often it's visited, and a label has at most one box for the whole film. A blank name gets no label. It's only tested that the words are painted at the same point in every frame.
- **Names keep clear.** In every frame, a name's box is on the map, overlaps no other's, and is at least 9 pixels from the trail ahead and 12 from every stop. It's only tested that names keep off the scale bar, and that the painted words keep clear too, even if they have to be narrowed.
- **A viewer can tell whose name it is.** A name has a line to its stop just when its box is 26 pixels or more from the stop's middle. Otherwise the box is at least 3 pixels nearer that stop than any other place's, named or not. It's only tested that the painted words are nearest their stop too, and that the line is painted, from 12 pixels off the stop's middle to the box, which makes it at least 14 long.
- **A name with no clear space is reported.** Each named place is either shown throughout one of its pauses, or is reported, and never both. It's only tested that a name is shown when there's room, and is painted with the right height, for the time that the Names tab gives.
- **Lower priorities give way first.** High is above Normal, and Normal is above Low. A name is left out only if each spot that it tried is blocked, by an obstacle or by a name of at least its priority, and only those make it leave early.

**Other rules**

- A name tries up to 48 spots round its stop, leaving out those where it could be taken for another place's. The only obstacles are the trail ahead, the stops and the scale bar, so as a last resort it lies over trail that has been walked.
- A name fades in just before the marker arrives, and stays until it has to give way. Between equal priorities, the later stop wins.
- If there's no room on the first visit, a name tries the later ones. So a place that's visited twice may lack its name on one visit, with no report.

**Limits**

- Names are placed one at a time, so one may be reported though a different arrangement would have fitted them all. Raising its priority sometimes finds that.
- The thin line from a distant name to its stop, and the ripple on arrival, may cross anything.
- A stop with a blank name is still called "Stop 3", or whatever its number is, in the caption.

## Stops and the line

**Always, and proved**

- **Visits to one point are one place.** In any trek that's opened, from a file or from the browser, they have the same name, height, kind and priority. It's only tested that the page's own edits keep them alike.
- **The line goes through every stop,** however it's offset.
- **Removing a stop between two others changes no other stop or leg,** apart from the new leg that replaces its two.
- **An arrow key never puts a stop or a bend on another.** It's proved that the point that it chooses is free, and only tested that the stop or bend is moved there.

**Always, but only tested**

- **The line follows the drawing, or the recorded track.** It's within 8 pixels of straight sides, and 18 of tight curls.
- **The whole marker stays on the map.** A curve that would swing within 32 pixels of the map's edge runs along that margin instead.
- **Removing a stop between two others leaves the trail where it was.** The stop stays on as a bend, with more bends beside it if the line needs them. Lanes aside, the new leg is within 8 pixels of the old line and reaches all of it, on a trail of any length. A pass that loses its stop keeps to its lane.

**Other rules**

- If visits to one point disagree in a trek that's opened, they all take after the first that has a name, or the first if none has. The trek isn't refused, or changed in any other way.

**Limits**

- Smoothing moves a stroke by a few pixels, and cuts a curl that's under 14 pixels across.
- On a phone, it's hard to return to a stop, since a tap 5 pixels from its middle can make a new one.
- A file may have any number of bends. A hand-made one of 600 laps round a tiny circle takes seconds for each edit.

## Where the trail runs over itself

**Always, but only tested**

- **Passes on the same path get lanes, side by side.** They're on the same path where their smoothed lines run along each other, less than 9 pixels apart. They keep one order of lanes along all of that stretch, and through any stop on it, however the hand wandered.

**Other rules**

- Where passes part by 9 pixels or more, each is on the side that it was drawn on, and the stretch that leads there takes that side too. If a stretch's two ends call for opposite sides, the lines cross once, near its middle.
- Otherwise, a way back that's wholly to one side keeps that side, and an exact return is on the left. One that wanders to both sides gets the side that it's mostly on.
- Lanes close up at a stop, which isn't a crossing. A pass that doesn't visit that stop swerves to stay on its own side, unless it has a hairpin whose tip is on the stop, where it closes up too.
- Not crossing comes before keeping the drawn side. So a pass that turns back beside another stays on one side of it, and a third pass fits into the order of the first two. If three passes part in ways that no one order fits, two of them cross.
- At a hairpin, the outer line is lengthened to go round the inner. Their edges may touch there.

**Limits**

- Lines can still cross on very tight switchbacks that are traced back by hand, or at a stop where one of four or more passes turns back. In trials, that was 5% and 1% of such routes.

## Distances and heights

A leg is either *drawn*, or *recorded* in a GPX file. Heights are in meters.

**Always, and proved**

- **Editing the line changes no recorded figure.** A recorded leg keeps the track's distance over the ground and its heights, and each stop keeps its height, when a stop is moved, or a bend is moved, added or removed.
- **Adding or removing a stop partway along a recorded track changes neither its distance nor its climbing,** unless two visits must share a height. That's proved, to the centimeter, for removing a stop between two recorded legs, and for making a stop of a bend that's passed once, where no stop is. A bend that's passed twice is only tested, and so is where along the track the new stop falls.
- **Where a stop's height differs from the track's, the difference fades evenly along each of its legs.** Each point is raised or lowered by its share, by distance, but stays within -500 to 9,000 m. The leg's ends round to its stops' heights, and its length is unchanged.

**Always, but only tested**

- **The profile matches the map,** and shows those heights.

**Other rules**

- A drawn leg's distance comes from the map's width, in the Trek tab. Its heights are known only at the stops, so the climbing leaves out any rises between them.
- A recorded leg's figures don't depend on the map's width. They're kept when it's walked again by a click on a stop, and Walk back gives them in reverse.
- Climbing follows the profile, but ignores recorded bumps and dips under 10 m. A rise counts in full once it reaches that.
- Removing the stop between a recorded leg and a drawn one keeps the figures of both. The drawn part's figures then no longer follow the map.
- The range of each height, day and width is checked as it's typed or read from a file.

**Limits**

- A typed height isn't kept until Enter is pressed or the field is left.

## GPX files

The GPX files that are chosen together make one new trek, which is edited like any other.

**Always, and partly proved**

- **A copy of a file changes no stop, day or figure.** Files are copies if their whole tracks are the same, point for point in position, height and time. It's proved that once the copies are set aside, no two files that are left have the same track. It's only tested that the trek is made of just those, and that tracks that differ at all both count.

**Other rules**

- Among copies, the file with the shortest name is the original, and the page says that the others are copies of it. It gains any waypoints that only they have, after its own. A waypoint is the same if its name, position and height are.
- Files go in the order of their first times. If any has none, they go by name, as a person would sort them, so Day 2 is before Day 10. The trek is titled with the first one's name.
- A file that declares Windows-1252 or ISO-8859-1 is read as Windows-1252, as browsers do, unless it begins with a byte order mark.
- The track is a file's tracks in order, or its routes if it has none. A point that's under 20 m from the last one kept is ignored, along with its time and height.
- A height that's missing, or outside -500 to 9,000 m, is filled in evenly from its neighbors. With none at all it's 2,000 m, and the page says so.
- Days go by the date in the first point's sun time, and never backward. Unless every point has a time, each track is a day. A time that can't be read counts as none, and one with no zone is in UTC.
- The map has north up. The track is centered, on the smallest whole width that keeps it 60 pixels from every edge.
- The stops are the start, each day's last point, and each named waypoint within 200 m of the track, at the nearest point of its first pass. A waypoint's stop is a camp until its kind is changed.
- A start or a day's end within 200 m of a waypoint's stop or an earlier stop is a visit to the nearest. A day that ends on another stop's pixel is a visit to it, even from farther away.
- Two visits in a row to one place become the first alone, unless the track went over 200 m away between them. If they're the trek's last two, what was walked between them stays in the last leg.
- The page lists the waypoints that it leaves out, which are those that are too far off, are on another's pixel, or would make over 100 stops. In the last two cases, the later ones in the file go first.
- A file is refused, with the reason, if it's broken, has an impossible position, or has no track or route. So are the GPX files chosen with it, and nothing changes.
- Files are also refused if the track that they make together never gets 200 m from its start, or needs over 5,000 km of width, 365 days, or 100 stops without waypoints. So a rest day's file can be chosen with the others. If it goes over 200 m from the camp, that day is a walking day.

**Limits**

- Two recordings of one walk are added together, if they differ at all. So are a file of several days and a file of just one of them.
- If files go by name, a copy that was given a shorter name than its original can change their order.
- A gap in a recording is crossed in a straight line.
- Jitter that's wider than 20 m adds distance, as when a recorder is left on at a camp.
- Midnight splits a night's walk, with a stop.
- One point with no time makes its whole track a single day. A file's tracks that are out of date order can become one day too, with extra distance.
- A waypoint near the camp can turn a recorded rest day's stroll into a walking day, with a full day's time.
- A recorded rest day at the end of a trek is dropped.
- A waypoint's height of 0 is believed, and can add thousands of meters of climbing.
- A short walk with a waypoint in the middle, such as a straight 378 m, can open as one stop and 0.0 km.
- The map's scale is that of the track's middle latitude, so a very long track, or one near a pole, is stretched. Its distance isn't.
- 200,000 points open within ten seconds, and an edit then takes under one. For that, the line simplifies a tangle, though the figures keep all of it. It goes straight in and out of a place where the track runs for over 5 km within 200 m, and may leave out a leg's laps after the 24th. If it would still have over 2,000 bends, 200 in a square of 32 pixels, or 150,000 pixels of length, the whole line is made coarser until it doesn't.

## The map's picture

The landscape is invented to suit the heights, so it isn't a real map. The Trek tab can put a picture of one in its place. **Frame the map** then shows the route over the picture, to line them up.

**Always, and proved**

- **A picture isn't deleted while it may be wanted.** It's chosen for deletion only if it's found to be out of use, and was first found so at least 30 days ago. Finding which are out of use is only tested, and so is deleting just those that were chosen.

**Other rules**

- If a saved file's picture is damaged or can't be kept, the route opens on the invented landscape, and the page says that the picture is missing. Saving a trek whose picture is missing warns too.

**Limits**

- Frame the map won't zoom out past the picture's width, so a picture of the whole trek often can't be lined up with a track that runs north and south.
- The trail ahead all but vanishes on a dark picture.
- An SVG map is refused, as not a picture that the browser can read.
- A missing picture is reported only briefly. The Trek tab then still says that it's kept, and Export video doesn't warn that the landscape is invented.

## Keeping your work

**Always, and proved**

- **A trek is lost only if it's deleted or discarded.** Saving or deleting a trek changes no other, and discarding removes only the damaged ones that were chosen. Bringing an older page's treks across overwrites nothing. It's only tested that a copy or an opened file becomes a new trek, and replaces none.
- **A trek that can't be read hides no other.** Every kept trek is listed, and no deleted one is. Every trek that's found to be damaged is counted, but finding them is only tested.
- **Saving a trek keeps the list's order,** with a new one at the end.

**Always, but only tested**

- **A change is on disk within two seconds,** so it outlasts a browser that's killed. If the browser won't let the page read or keep its treks, the page says so.
- **A saved file gives the same film, on the same map.** It has any recordings, and the framed picture, byte for byte. A picture can make it 8 MB, and so can 200,000 recorded points.
- **No key changes the trek behind a menu or a dialog.** While one is open, keys work only its own controls. The tests try the arrows, the browser's own Undo and Redo, and each shortcut but Space and Escape.

**Other rules**

- A change in another tab clears this tab's undo.
- A saved route's size and order of days are checked as it's read. Each save checks that it isn't over a damaged trek, or under the key that hides the sample.
- A warning counts the damaged treks until they're discarded, which it asks about first. It offers their text as files, which Open a file takes once they've been put right. Meanwhile their text is unchanged, and no picture is deleted.
- Text that can't be told apart into treks counts as one, and so does text that an older page set aside. Any treks that are still whole in the first kind open too. Once its file is right, it opens as all the treks that it has.
- An older page's treks come across by themselves, whole and in order, and one that's then deleted stays deleted. That page's own copy is left in the browser, and it sees no later work. If it goes on to change a trek, that version comes across beside this page's, at the next start.

**Limits**

- An older page can't open a file that has a picture or a recorded leg, or that shows rest days. If one that's still open changes such a trek, it drops what it doesn't know, so recorded legs become drawn ones, or Show rest days is cleared.
- If the site's data is cleared while the page is open, it goes on listing its treks, with no warning, but only those that are changed afterward outlast a reload.

## Running the checks

    stet prove --thorough && stet test --thorough --scripts

That needs `chromium` on the PATH, or CHROME_PATH. A .tests file tests the .stet file beside it, and those named for fixtures hold what the tests share. film_checksums.tests notices any change to the sample's film.

The scripts in test/ drive the built site, and each begins by saying what it checks. They measure what's painted in every frame, play exported videos back, open several GPX files at once and time the largest, and kill the browser.

## The code

**site/src/rules** works out the film, and has no vars or views. A `Trek` has a `Route`, which becomes a `Trail` and a `Timeline`. Those make a `Motion`, and with the labels, a `Film`.

| Subject | Its .stet files |
|-|-|
| The film and its frames | film, its parts in film/, and scale_bar |
| Timing | pacing, rests, timeline, and timing for a stretch |
| Names | names and placement, with name_boxes, name_obstacles, name_owners and name_look |
| Drawing | sketch, strokes and joins |
| Lanes, in order | survey, stretches, lane_order, lanes and hairpins |
| Distances and heights | recording, climbing, figures and profile |
| Reading GPX | gpx_files, gpx, gpx_encoding, and xml_reader, since this copy of Stet has no XML library |
| A trek from GPX | gpx_trek, which uses track, projection, stopping and tracing, in that order |
| Saved treks | library, older_page, trek_file and pictures |
| The wording of claims | name_promises and figure_promises |

**site/src/paint** paints one frame of a film, for both the preview and the video.

**site/src/editor** has the state and the views. Every change to a trek goes through project.stet. A map's picture is chosen in own_map.stet, framed in framing.stet, kept by picture_store.stet and shown by backdrop.stet.

The page uses Stet's look, icons, data table, tabs, menus, dialogs, toasts, tooltips, shortcuts, file button, undo, cropper, and the panes' divider for a clip's edge. It leaves these parts:

- `Panes`, since its divider takes room from the nearest pane, and a stretch takes it from all the free clips.
- `Zoomable` round the map, since a drag there draws, and the preview should show the whole frame.
- `Sortable`, since the order of the stops comes from the drawn route.
- The data table's `grid`, since a stop's three fields are always open for typing, and a name shows on the map as it's typed.
