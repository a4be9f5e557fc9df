# Reviews

## 2027-01-09, of 6eaed17 (rest days)

I drove the built site in Chromium with real key and mouse events. That covered the rest days' clips and captions, Undo, a reload, a copy, saved files that were opened twice or cut short, two tabs at once, a full disk, a canceled export and a phone's width. I opened some twenty odd sets of GPX files, and an 18-day trek of 440,000 points, which opened in 2 s and exported in 15. Through the rules, I made up to 30 random edits to each of 150 drawn or recorded treks, and checked every frame's day, caption, distance and height, and that the saved text reads back. I saw no panic, no lost trek, and no proved rule broken.

### Bugs

**1. Show rest days can't be ticked or cleared from the keyboard.**
- Input: open the Trek tab, press Tab until the box has the focus, and press Space.
- Right answer: the box is ticked. Space is a checkbox's only key, and the page is meant to be usable without a pointer.
- What it did: the box stayed clear, and the film began to play. Enter did nothing. The same key press ticks a plain checkbox in the same browser.

**2. A GPX file in Windows-1252 gets garbled names, with no warning.**
- Input: open the file that this writes.

      printf '<?xml version="1.0" encoding="windows-1252"?><gpx><wpt lat="28.1" lon="84"><name>Hillary\222s Camp</name></wpt><trk><trkseg><trkpt lat="28" lon="84"/><trkpt lat="28.1" lon="84"/></trkseg></trk></gpx>' > Camp.gpx

- Right answer: the stop is "Hillary’s Camp". The file is valid, and that's what the byte means in the encoding that it declares.
- What it did: it opened the file, with the control character U+0092 for the apostrophe. That's painted as an empty box on the map and in the caption. The same happened to "–" and to the "Š" of "Škrlatica".

### Gaps for the owner to decide

Each of these follows the rules, but could hurt a user. I saw them all, and the page gave no warning of any. Those that the owner has already settled are left out.

1. **A day that was walked can be shown as a rest day.** Choose the files of 1 and 3 May, where 2 May's is missing and they're 10 km apart: Day 2 is a rest day. Remove the day 2 camp from stops on days 1, 2 and 3, and it reads "Rest day at Trailhead". One point that's dated five days ahead made a three-day trek six days long, with four rest days.
2. **A waypoint near the camp can turn a recorded rest day into a walking day.** A 90 m stroll then takes 13.33 s, like a full day. That happened when the guide marked "Dingboche" on day 1, and again 25 m away on the rest day. It also happened with one waypoint 150 m before the lodge, when the stroll went the other way.
3. **A mistyped day overwrites the earlier stops' days.** In the sample, type 1 for stop 10's day, and then correct it to 8. Stops 1 to 9 all stay on day 1, until it's undone. README.md says only that later stops are carried along.
4. **One point with no time makes a track a single day.** A three-day track opened as "1 day", with no camp between its ends. So did a file that had its day 3 track before its day 1 track, and its 10 km became 20.
5. **The same recording chosen twice is counted twice,** as with "1.gpx" and "1 (1).gpx". A trek of 10.2 km and 1,000 m of climbing became 20.2 km and 1,500 m.
6. **Ticking the box can set a hold aside unseen.** On days 1, 1 and 5, hold the last leg at 37 s, and tick it. The leg is 17 s, and Reset timing is gone. Change the last day to 3, and the 37 s comes back.
7. **A name that has no room on the first visit isn't reported,** if it has room on a later one. A trek that circles its Base Camp before leaving first showed that name at 38.23 s, while the Names tab said "Every name has a clear space."
8. **A recorded rest day at the end of a trek is dropped.** A walking day and then a rest day open as "1 day".
9. **A waypoint's height of 0 is believed.** One on a track at 3,250 m took the climbing from 500 m to 3,500.

## 2027-01-09, of 2c48159 (pictures, storage and names)

This looked where the review above didn't, in the built site in Chromium, with real mouse, key and touch events. I tried map pictures (turned, transparent, dark, zoomed and missing), stored treks damaged in six ways, repairing one by hand, odd hand-made files, a killed browser, a frozen tab, and the Back button. I also tried 40 treks of 20,000 points each, 100 drawn stops, a stroke of 2,500 points, six passes along one path, unfinished typing, keys in dialogs and menus, Japanese input, the video's colors, and tracks at the date line and the South Pole. I saw no panic, nothing slow, and no proved rule broken. The code hasn't changed, so the two bugs above are still open.

### Bugs

**1. Two nearby stops can each be shown with the other's name.**
- Input: press New trek, and click the map at (300, 100), (600, 300), (630, 300) and (900, 500). Then click the clip of the pause at Camp 2. The two middle stops are 0.9 km apart.
- Right answer: a viewer can tell which name is whose, or else a name is reported. A map that names the wrong camp is wrong, and there's plenty of empty ground here.
- What it did: "Camp 1" is right above Camp 2, where the marker is, and "Camp 2" is right below Camp 1. Each name is 13 pixels from the other stop and 18 from its own, and has no line to its own. They stay so to the end of the film, and the Names tab says "Every name has a clear space."
- How often: through the rules, I tried 486 routes like this, with the middle stops 20 to 57 pixels apart. In 24, a name with no line was nearer the wrong stop, and in 6 of those both were.

**2. Pressing Delete on a trek in the Treks menu removes a stop from another trek.**
- Input: add a second trek, go back to the sample, and click Tengboche on the map. Open the Treks menu, move to the second trek with the Down arrow, and press Delete. Then press Enter, and go back to the sample.
- Right answer: the sample is unchanged. The focus was in an open menu, on another trek's name. The same key does nothing while Help is open.
- What it did: Tengboche was removed from the sample, with no message, while the menu stayed open. Opening the other trek then cleared Undo, so the stop's name, height and day were lost for good.

### Gaps for the owner to decide

Each of these could be meant, but could hurt a user. I saw them all.

1. **A picture that shows the whole trek often can't be lined up with it.** Frame the map won't zoom out past the picture's width. A GPX track that runs 11 km north gets a map 32 km wide, so on a picture 20 km square, both of its ends stay outside the frame.
2. **Typing the last clip's length throws away all the other lengths.** With three stops, type 2, 10, 3, 20 and 4 s for the five clips. The first four become 1.40, 15.87, 1.43 and 17.30 s. README.md gives this rule, but the page says nothing.
3. **A typed height isn't kept until Enter is pressed or the field is left,** though a name is kept as it's typed. Type 4410, wait three seconds and reload: it's 2000 again.
4. **A blank name is "Stop 3" in the film.** Clear Namche Bazaar's name to hide it, and the caption reads "Phakding to Stop 3".
5. **The trail ahead all but vanishes on a dark picture,** such as a satellite view might be. I used plain #22331f.
6. **On a phone, it's hard to return to a stop.** At a width of 390 pixels, a tap 5 pixels from the middle of the Trailhead made a new camp beside it.
7. **A missing picture is reported only briefly.** Afterward the Trek tab says "Your picture is kept in this browser", and Export video doesn't warn that the landscape is invented.
8. **If the site's data is cleared while the page is open,** it still lists its treks, with no warning. After a reload, only the one that was changed since is left.
9. **An SVG map is refused** as not "a picture that this browser can read", though the browser can show it.
10. **A short walk with a waypoint in the middle loses its whole track.** A straight 378 m opened as one stop and "0.0 km", with no warning.
