# Animated Trek Map

A page that turns a drawn or recorded route into a forty-second map animation. It runs in the browser, with no server. It's written in Stet, whose pages are experimental, and it has been tried only in Chromium.

    stet run --watch    # serves it at http://127.0.0.1:8080
    stet release        # writes the site to site/dist

## Using it

It opens on a sample trek. Press **Play**, or **New trek** to begin your own, or **Open a file** for one that was recorded.

1. **Draw.** Each stroke or click adds a leg and a stop. End on an earlier stop to return to it, or press **Walk back**. **Adjust** moves stops and bends, and adds new ones.
2. **Name the stops,** and enter their heights and days. Select one to set its kind and its name's priority.
3. **Stretch a clip** by its edge, or type its length. It's then *held*, and the free clips share what's left.
4. **Check the names.** Any that has no clear space is reported above the map, and in the Names tab.
5. **Export video** saves a WebM file, at 1920 × 1080 and 30 frames a second.

The landscape is invented to suit the heights, so it isn't a real map. The Trek tab can put a picture of one in its place. Press `?` for the keys, which can reach every stop and bend. While a menu or a dialog is open, keys work only its own controls.

## Rest days

A rest day is a day between two stops' days on which no stop is reached. It's spent at the earlier stop. **Show rest days,** in the Trek tab, starts clear, and is kept with the trek. While it has the focus, Space ticks or clears it, and doesn't play. When it's ticked:

- **Each rest day gets a second,** in order, at the end of that stop's pause. The walking days share the rest of the time.
- **The caption** has that day's number and color, the stop's height and distance, and "Rest day at Dingboche", or just "Rest day" if the stop has no name. The marker stays still, in the color of the day that it arrived, and the profile and the totals don't change.
- **The row of days** lists each one, with its length. That's in small type, so pointing at one shows it too.
- **Stretching that pause** changes the part before its rest days, which is at least a fifth of a second. The length that's typed or shown is the whole clip's. Only the first part is held, so clearing the box takes the rest days off it.
- **Holds that leave no room** for the rest days are set aside, the longest first, as when a stop is added. The page doesn't say so.
- **If forty seconds can't hold a second for each,** they're all shortened alike, to the most whole frames that leave every leg and pause its fifth of a second, and the Trek tab says so. With three stops, that begins at 40 rest days. With over 70 stops, there may be no frame for them at all.

## A route from a GPX file

**Open a file** makes a new trek from a GPX file, titled with the file's name. It's edited like any other.

- **The track** is the file's tracks in order, or its routes if it has none. Files that are chosen together make one trek, in the order of their first times, or of their names if any has none. A point that's under 20 m from the last one kept is ignored.
- **A copy counts once.** Of files whose whole tracks are the same, point for point in position, height and time, the one with the shortest name is the original, and the page says that the others are copies of it. It gains any waypoints that only they have, after its own. A waypoint is the same if its name, position and height are.
- **A file that declares Windows-1252 or ISO-8859-1** is read as Windows-1252, as browsers do, unless it begins with a byte order mark.
- **A height** that's missing, or outside -500 to 9,000 m, is filled in evenly from its neighbors. With none at all it's 2,000 m, and the page says so.
- **The map** has north up. The track is centered, on the smallest whole width that keeps it 60 pixels from every edge. **Frame the map** shows the route over a picture, to line them up.
- **Days** go by the date in the first point's sun time, and never backward. Unless every point has a time, each track is a day.
- **Stops** are the start, each day's last point, and each named waypoint within 200 m of the track, at the nearest point of its first pass. A start or a day's end within 200 m of a waypoint's stop or an earlier stop is a visit to the nearest. Two visits in a row to one place become the first alone, unless the track went over 200 m away between them.
- **The page lists the waypoints that it leaves out:** those too far off, on another's pixel, or that would make over 100 stops, where the last in the file go first.
- **A recorded leg keeps the track's distance over the ground, and its heights,** however its stops and bends are moved, and whatever the map's width. Walk back gives it in reverse. Where a stop's height differs from the track's, the difference fades evenly along each of its legs. Climbing follows the profile, but ignores recorded bumps and dips under 10 m.
- **Adding or removing a stop partway along** changes neither the distance nor the climbing, unless two visits must share a height. Removing the stop between a recorded leg and a drawn one keeps the figures of both.
- **A file is refused,** with the reason, if it's broken, has an impossible position, or has no track or route. So are the GPX files chosen with it, and nothing changes. They're also refused if the track that they make together never gets 200 m from its start, or needs over 5,000 km of width, 365 days, or 100 stops without waypoints. So a rest day's file can be chosen with the others. If it goes over 200 m from the camp, that day is a walking day.

## Keeping your work

- **A change is on disk within two seconds,** so it outlasts a browser that's killed. If the browser won't let the page read or keep its treks, the page says so.
- **A trek that can't be read hides no other.** A warning counts them, until they're discarded. It offers their text as files, which Open a file takes once they've been put right. Meanwhile their text is unchanged, and no picture is deleted.
- **Text that can't be told apart into treks counts as one,** and so does text that an older page set aside. Any treks that are still whole in the first kind open too. Once its file is right, it opens as all the treks that it has.
- **An older page's treks come across by themselves,** in order, and one that's then deleted stays deleted. That page's own copy is left in the browser, and it sees no later work. If it goes on to change a trek, that version comes across beside this page's, at the next start.
- **A saved file has the framed picture,** byte for byte, which can make it 8 MB. So can 200,000 recorded points. If that's damaged or can't be kept, the route opens on the invented landscape, and the page says that the picture is missing. Saving a trek whose picture is missing warns too. An older page can't open a file that has a picture or a recorded leg, or that shows rest days. If one that's still open changes such a trek, it drops what it doesn't know, so recorded legs become drawn ones, or Show rest days is cleared.

## Limits

- A gap in a recording is crossed in a straight line.
- Jitter that's wider than 20 m adds distance, as when a recorder is left on at a camp.
- Two recordings of one walk are added together, if they differ at all. So are a file of several days and a file of just one of them.
- If files go by name, a copy that was given a shorter name than its original can change their order.
- Midnight splits a night's walk, with a stop.
- 200,000 points open within ten seconds, and an edit then takes under one. For that, the line simplifies a tangle, though the figures keep all of it. It goes straight in and out of a place where the track runs for over 5 km within 200 m, and may leave out a leg's laps after the 24th. If it would still have over 2,000 bends, 200 in a square of 32 pixels, or 150,000 pixels of length, the whole line is made coarser until it doesn't.
- The map's scale is that of the track's middle latitude, so a very long track, or one near a pole, is stretched. Its distance isn't.
- Names are placed one at a time, so one may be reported though a different arrangement would have fitted them all. Raising its priority sometimes finds that.
- The thin line from a distant name to its stop, and the ripple on arrival, may cross anything.
- A file may have any number of bends. A hand-made one of 600 laps round a tiny circle takes seconds for each edit.
- The 9 pixels that decide whether two passes share a path are measured between smoothed lines. Smoothing moves a stroke by a few pixels, and cuts a curl that's under 14 pixels across.
- Lines can still cross on very tight switchbacks that are traced back by hand, or at a stop where one of four or more passes turns back. In trials, that was 5% and 1% of such routes.
- Release, like a stretch, may forget a hold that didn't fit.

These were found in reviews, and stay as they are. REVIEWS.md has an example of each.

- A day that was walked is shown as a rest day if it has no stop, as when its file is missing, its camp is removed, or a point is dated days ahead.
- A waypoint near the camp can turn a recorded rest day's stroll into a walking day, with a full day's time.
- A recorded rest day at the end of a trek is dropped.
- One point with no time makes its whole track a single day, and a file's tracks that are out of date order can become one day too, with extra distance.
- A waypoint's height of 0 is believed, and can add thousands of meters of climbing.
- A short walk with a waypoint in the middle, such as a straight 378 m, can open as one stop and 0.0 km.
- Typing too early a day pulls the earlier stops back to it, and correcting it leaves them there. Undo restores them.
- A typed height isn't kept until Enter is pressed or the field is left.
- A stop with a blank name is still called "Stop 3", or whatever its number is, in the caption.
- On a phone, it's hard to return to a stop, since a tap 5 pixels from its middle can make a new one.
- Frame the map won't zoom out past the picture's width, so a picture of the whole trek often can't be lined up with a track that runs north and south.
- The trail ahead all but vanishes on a dark picture.
- An SVG map is refused, as not a picture that the browser can read.
- A missing picture is reported only briefly. The Trek tab then still says that it's kept, and Export video doesn't warn that the landscape is invented.
- If the site's data is cleared while the page is open, it goes on listing its treks, with no warning, but only those that are changed afterward outlast a reload.

## The rules, and how they're checked

The proofs are about the rules that work out what each frame shows, and how a trek or the list of treks changes. Two gaps apply to every row below. It's only tested that the page's controls use those rules, and that it paints, lists and stores their answers. And no proof here rules out a panic, where the code stops with an error and gives no answer.

| Rule | Proved | Only tested |
|-|-|-|
| The length stays fixed | Every timeline is 1,200 frames, with no gap, and no clip under 6 frames. | Playback and the exported video last 40 seconds. |
| The marker reaches each stop on the frame where its pause begins | On every earlier frame, it has some of the trail still to go. Throughout the pause, it's exactly on the stop, at the stop's height. It never goes backward. | It's painted there, on the map and at the end of the profile's line, and the caption has that stop's day, name and height. |
| Stretching a clip shares the rest among the others | The clip gets the length that was asked for, counting any rest days, unless that's too short or the free clips have no more to give. Other held clips stay held, if they fitted and another clip is free. Releasing one clip changes no other hold that the timeline shows. Neither changes anything in a trek but its holds. Each free clip gets its share of the spare time, to within a frame. | Working out those shares, so that the days are even or go by distance. Turning a drag or typed seconds into frames. |
| Names stay clear of the trail ahead, and of each other | In every frame, a name's box is on the map, overlaps no other's, and is at least 9 pixels from the trail ahead and 12 from every stop. | The painted words keep clear too, even if they have to be narrowed. Names keep off the scale bar. |
| A viewer can tell whose name it is | A name has a line to its stop just when its box is 26 pixels or more from it. Otherwise the box is at least 3 pixels nearer that stop than any other place's, named or not. So a name with no line is always nearest its own stop. | The line is painted, from 12 pixels off the stop's middle to the box, and so is at least 14 long. The painted words are nearest their stop too. The sample's names are where they were. |
| A name with no clear space is reported | Each named place is either shown throughout one of its pauses, or is reported, and never both. So a place that's visited twice may lack its name on one visit, with no report. | A name is shown when there's room. It's painted for the time that the Names tab gives, with the right height. |
| Lower priorities give way first | A name never gives way to one of lower priority. It's left out only if each spot that it tried is blocked, by an obstacle or by a name of at least its priority. Only those make it leave early. High is above Normal, and Normal above Low. | It tries up to 48 spots round its stop, leaving out those where it could be taken for another place's. The only obstacles are the trail ahead, the stops and the scale bar. |
| Names never jump while visible | Each named place has just one label, however often it's visited. A label has at most one box for the whole film. | Its words are painted at the same point in every frame. |
| Visits to one point are one place | In any trek that's opened, from a file or from the browser, they have the same name, height, kind and priority. | Which visit those come from, and that such a trek isn't refused or otherwise changed. The page's own edits keep the visits alike. |
| The line follows the drawing, and stays on the map | | The line is within 8 pixels of a stroke with straight sides, and 18 of one with tight curls. The whole marker is always on the map. |
| An arrow key never puts a stop or a bend on another | The point that it moves to has no stop or bend. | The stop or bend is moved there. |
| Removing a stop between two others leaves the trail where it was | Every other stop and leg is unchanged, apart from the new leg that replaces its two. | That leg is within 8 pixels of the old line, and reaches all of it, leaving lanes aside, on a trail of any length. A pass that loses its stop keeps to its lane. |
| Adding or removing a stop partway along a recorded track changes neither its distance nor its climbing | Both stay the same, to the centimeter, when a stop between two recorded legs is removed, or when a bend that's passed once, where no stop is, is made a stop. Moving a stop, or moving, adding or removing a bend, changes no recorded figure and no stop's height. | Where along the track the new stop falls. A bend that's passed twice, and a recorded leg that's joined to a drawn one. Walk back, and a change of width. |
| Where a stop's height differs from the track's, the difference fades evenly along the leg | Each point is raised or lowered by its share of the difference, by distance, but stays within -500 to 9,000 m. The leg's ends round to its stops' heights, and its length is unchanged. | Drawing the profile from that. Climbing ignores just the bumps and dips under 10 m. |
| A GPX file gives its track, days and stops | | The ticket's cases, the rules above, generated tracks, and every byte of Windows-1252. The line is within 8 pixels of straight sides, and 18 of tight curls. The sample's film is the one that it had before. |
| A copy of a GPX file changes no stop, day or figure | Once the copies are set aside, no two files that are left have the same track. | The trek is made of just those. Adding copies gives the same trek, and tracks that differ at all both count. A copy's own waypoints are used, and the page says which file it was. |
| No key changes the trek behind a menu or a dialog | | Each shortcut but Space and Escape, the arrows, and the browser's own Undo and Redo, in the Treks menu and in each dialog. |
| Saving a trek keeps the list's order | After a save, the list has the same treks in the same order, with a new one at the end. | The menu shows that list. |
| A trek is lost only if it's deleted or discarded | Saving or deleting a trek changes no other, and discarding removes only the damaged ones that were chosen. Bringing an older page's treks across overwrites nothing. Every kept trek is listed, whatever else is damaged, and no deleted one is. Every trek that's found to be damaged is counted. | Finding which are damaged, and that treks outlast a killed browser. A copy or an opened file becomes a new trek, and replaces none. Each of an older page's treks comes across, whole and in order, and doesn't come across again once it's deleted. The warning, its files, and asking first. |
| A saved file gives the same film, on the same map | | A file reads back as its trek, with any recordings, and its picture, and gives the same pixels in a new browser. Damage to the picture is noticed, and spares the trek. |
| A map's picture isn't deleted while it may be wanted | A picture is chosen for deletion only if it's found to be out of use, and was first found so at least 30 days ago. | Finding which are out of use, and deleting only those chosen. |
| Days never run backward | Every route keeps its days in order. No frame's day is before an earlier frame's. | The caption shows that day. |
| Each rest day has a second, and the marker never moves on one | With the box ticked, the rest days are just the days between two stops' days on which no stop is reached. Each has a second, or if there are too many, the most frames that fit, which may be none. However clips are stretched, they come in order at the end of the earlier stop's pause, after at least 6 frames of its own day. Throughout, the marker is on that stop, at its height. | The caption's words, color and distance, in the preview and the video. The row of days. The walking days share what's left, and the profile and the totals don't change. Keeping the box, ticking it with Space, and Undo. |
| With the box clear, or no rest days, the film is as it was | With the box clear, there are no rest days, and each frame has the day of the stop that the marker is at or heading for. | The sample, and a trek that skips days, have the film and the saved text that they had before rest days. Ticking the box changes no frame of the sample, or of another trek with no rest day. |
| Stretches walked twice are offset, and the profile matches the map | However the line is offset, it goes through every stop. | The offsets, whose rule is below, by examples and on generated routes. The profile is checked by examples and by reading back the canvas. |

These are checked as the page runs: the range of each height, day and width that's typed or read from a file, a saved route's size and order of days, and that no trek is saved over a damaged one, or under the key that hides the sample.

Page tests cover drawing, stretching, rest days, the forms and their advice, interrupted gestures, undo, two tabs, files, GPX files, damaged treks and a phone's screen. These scripts drive the built site, and need `chromium` on the PATH, or CHROME_PATH:

- test/painting.mjs watches what's sent to the canvas in all 1,200 frames of one crowded trek, and measures the names in their real font.
- test/video.mjs exports the sample, plays the file back, and checks its length and the frame of one arrival. It does the same for the first and last frames of a rest day.
- test/killed.mjs and test/killed_after_any_change.mjs kill the browser two seconds after a change, and start it again.
- test/cut_off.mjs has the browser refuse to read the treks, and checks that they're unharmed.
- test/gpx_files.mjs opens several files together, a rest day's and a copy among them, and times the largest ones and their edits.
- test/handing_over.mjs saves a trek with the largest picture, and compares its frames in a new browser.

Another, test/closing.mjs, checks that they pass or fail by the page alone, however the browser shuts down.

The whole check is:

    stet prove --thorough && stet test --thorough --scripts

## Where the trail runs over itself

The limit is **9 pixels** of the map, which is 1,280 wide.

- Passes that are drawn along each other, less than 9 pixels apart, are on the same path. They keep one order of lanes along all of that stretch, and through any stop on it, however the hand wandered.
- Where passes part by 9 pixels or more, each is on the side that it was drawn on, and the stretch that leads there takes that side too. If a stretch's two ends call for opposite sides, the lines cross once, near its middle.
- Otherwise, a way back that's wholly to one side keeps that side, and an exact return is on the left. One that wanders to both sides gets the side that it's mostly on.

In detail:

- Lanes close up at a stop, which isn't a crossing. A pass that doesn't visit that stop swerves to stay on its own side, unless it has a hairpin whose tip is on the stop, where it closes up too.
- Not crossing comes before keeping the drawn side. So a pass that turns back beside another stays on one side of it, and a third pass fits into the order of the first two. If three passes part in ways that no one order fits, two of them cross.
- At a hairpin, the outer line is lengthened to go round the inner. Their edges may touch there.

## Where the brief was silent

- A stop's day is the day that it's reached. Changing it carries later stops along. A day with no stop gets no screen time, unless rest days are shown.
- Each day gets the same time, or time by distance if you choose. Pauses take 30% of a day, up to 1.5 seconds each. A first day with no walking gets only a pause, and a day with too many stops for its share borrows from the others.
- A route has at most 100 stops, since no clip is under a fifth of a second.
- Stretching the last free clip, or typing its length, releases the others, with no message. If adding or removing a stop leaves holds that can't all be kept, the longest are set aside. They come back if a later change of route makes room, but the next stretch or release forgets them.
- Stops at the same point are one place, with one name and height. A blank name gets no label.
- When a trek is opened, every visit to a point takes the name, height, kind and priority of the first visit that has a name, or of the first visit if none has.
- A name fades in just before the marker arrives, and stays until a name of at least its priority needs the room. Between equals, the later stop wins. If there's no room on the first visit, it tries the later ones.
- A name is at least 3 pixels nearer its own stop than any other place's, from its box to each stop's middle, or else it has a line to its own, at least 14 pixels long. If no clear space allows either, it's reported.
- As a last resort, a name lies over trail that has been walked.
- A stop that's removed from between two others stays on as a bend, with more bends beside it if the line needs them.
- A curve that would swing within 32 pixels of the map's edge runs along that margin instead.
- Heights are in meters. On a drawn leg they're known only at the stops, so the climbing leaves out any rises between them, and its distance comes from the map's width, in the Trek tab.
- GPX files go by name as a person would sort them, so Day 2 is before Day 10. The trek has the first one's name. A time that can't be read counts as none, and one with no zone is in UTC. An ignored point's time and height are ignored too.
- A waypoint's stop is a camp until its kind is changed. Of two on one pixel, the later in the file is left out. A day that ends on another stop's pixel is a visit to it, even from over 200 m away. If a trek's last two visits become one, what was walked between them stays in the last leg.
- Clicking a stop to walk a recorded leg again keeps its figures, as Walk back does. Once a drawn leg is joined to a recorded one, its figures no longer follow the map.
- A recorded rise counts, in full, once it reaches 10 m. Typed heights never lift a profile above 9,000 m or below -500.
- A change in another tab clears this tab's undo. A picture that no trek uses is kept for at least 30 days.

## The code

- **site/src/rules** has no vars or views. A `Trek` has a `Route`, which becomes a `Trail` and a `Timeline`. Those make a `Motion`, and with the labels, a `Film`. rests.stet counts the rest days, and the frames that they add to each pause. strokes.stet turns a stroke into bends, and joins.stet makes one leg of two. A trail's lanes come from survey.stet, stretches.stet, lane_order.stet, lanes.stet and hairpins.stet, in that order. name_promises.stet has the wording of its claims about names. A leg may have a `Recording`, from which climbing.stet and figures.stet work out a film's figures, and figure_promises.stet words their claims. gpx_trek.stet makes a trek of GPX files, by gpx.stet, track.stet, projection.stet, stopping.stet and tracing.stet, in that order. This copy of Stet has no XML library, so xml_reader.stet reads what GPX needs. library.stet has the kept treks, older_page.stet brings an older page's across, and trek_file.stet writes and reads files.
- **site/src/paint** paints one frame of a film, for both the preview and the video.
- **site/src/editor** has the state and the views. Every change goes through project.stet.

It uses Stet's look, icons, data table, tabs, menus, dialogs, toasts, tooltips, shortcuts, file button, undo, cropper, and the panes' divider for a clip's edge. It leaves these parts:

- `Panes`, since its divider takes room from the nearest pane, and a stretch takes it from all the free clips.
- `Zoomable` round the map, since a drag there draws, and the preview should show the whole frame.
- `Sortable`, since the order of the stops comes from the drawn route.
- The data table's `grid`, since a stop's three fields are always open for typing, and a name shows on the map as it's typed.
