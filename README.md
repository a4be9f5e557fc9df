# Animated Trek Map

A page that turns a drawn route into a forty-second map animation. It runs in the browser, with no server. It's written in Stet, whose pages are experimental, and it has been tried only in Chromium.

    stet run --watch    # serves it at http://127.0.0.1:8080
    stet release        # writes the site to site/dist

## Using it

It opens on a sample trek. Press **Play**, or **New trek** to begin your own.

1. **Draw.** Each stroke or click adds a leg and a stop. End on an earlier stop to return to it, or press **Walk back**. **Adjust** moves stops and bends, and adds new ones.
2. **Name the stops,** and enter their heights and days. Select one to set its kind and its name's priority.
3. **Stretch a clip** by its edge, or type its length. It's then *held*, and the free clips share what's left.
4. **Check the names.** Any that has no clear space is reported above the map, and in the Names tab.
5. **Export video** saves a WebM file, at 1920 × 1080 and 30 frames a second.

Treks are kept in the browser, and can be saved as files. The landscape is invented to suit the heights, so it isn't a real map. The Trek tab can put a picture of one in its place. Press `?` for the keys.

## The rules, and how they're checked

The proofs are about the functions in site/src/rules, for calls that return. What the page paints from their answers is only tested.

| Rule | Proved | Only tested |
|-|-|-|
| The length stays fixed | Every timeline is 1,200 frames, with no gap, and no clip under 6 frames. | Playback and the exported video last 40 seconds. |
| The marker reaches each stop on the frame where its pause begins | It's short of the stop on every earlier frame, and on the stop's own point throughout the pause. | It never goes backward along a leg. |
| Stretching a clip shares the rest among the others | The clip gets what was asked, unless that's too short or the free clips have no more to give. Other held clips stay as they are, if any other is free. Free clips share the spare frames by weight, to within a frame. | Working out the weights, so that the days are even or go by distance. Storing the holds in the trek. |
| Names stay clear of the trail ahead, and of each other | In no frame does a name's box overlap another's, or any obstacle that it was given. | Turning the trail ahead and the stops into those obstacles. |
| A name with no clear space is reported, and lower priorities give way first | Every name that asks gets a spot or is marked as having none. It goes without, or leaves early, only because of an obstacle or a name of at least its own priority. | Making the 48 candidate spots round each stop, and showing the report. |
| Names never jump while visible | There's no claim. A name has one box for the whole film, so its type has no way to say that it moves. | Each place has one name, however often it's visited. |
| Days never run backward | Every route keeps its days in order. | |
| Stretches walked twice are offset, and the profile matches the map | | Both, by examples and by reading back the canvas. |

Page tests cover drawing, stretching, the forms, interrupted gestures, undo, two tabs, files and a phone's screen. test/video.mjs exports the sample in Chromium, plays the file back, and checks its length and the frame of one arrival. It needs `chromium` on the PATH, or CHROME_PATH.

    stet prove --thorough && stet test --thorough --scripts

## Where the brief was silent

- A stop's day is the day that it's reached. Changing it carries later stops along. A day with no stop gets no screen time.
- Each day gets the same time, or time by distance if you choose. Pauses take 30% of a day, up to 1.5 seconds each. A first day with no walking gets only a pause, and a day with too many stops for its share borrows from the others.
- A route has at most 100 stops, since no clip is under a fifth of a second.
- Stretching the last free clip releases the others. If adding or removing a stop leaves holds that can't all be kept, the longest are set aside.
- Stops at the same point are one place, with one name and height. A blank name gets no label.
- A name fades in just before the marker arrives, and stays until a name of at least its priority needs the room. Between equals, the later stop wins. If there's no room on the first visit, it tries the later ones.
- As a last resort, a name lies over trail that has been walked. The thin line from a distant name to its stop, and the ripple on arrival, may cross anything.
- Names are placed one at a time, so one may be reported though a different arrangement would have fitted them all.
- Heights are in meters, and are known only at the stops, so the climbing leaves out any rises between them. Distances come from the map's width, in the Trek tab.
- A change in another tab clears this tab's undo. A saved file doesn't include the map's picture.

## The code

- **site/src/rules** has no vars or views. A `Trek` has a `Route`, which becomes a `Trail` and a `Timeline`. Those make a `Motion`, and with the labels, a `Film`.
- **site/src/paint** paints one frame of a film, for both the preview and the video.
- **site/src/editor** has the state and the views. Every change goes through project.stet.

It uses Stet's look, icons, data table, tabs, menus, dialogs, toasts, tooltips, shortcuts, file button, undo, cropper, and the panes' divider for a clip's edge. It leaves these parts:

- `Panes`, since its divider takes room from the nearest pane, and a stretch takes it from all the free clips.
- `Zoomable` round the map, since a drag there draws, and the preview should show the whole frame.
- `Sortable`, since the order of the stops comes from the drawn route.
- The data table's `grid`, since a stop's three fields are always open for typing, and a name shows on the map as it's typed.
