# The Shadow Rabbit's Children

This is a game in a web page. At bedtime a shadow rabbit called Clover slips away from the hands that
made her. You look after her, and her children, along seven stretches of a bedroom wall until morning.
Every animal is the shadow of two hands, and the game shows you how to make it on a wall of your own.

## Running it

    stet run --watch    # serves it at http://127.0.0.1:8080, with Node 22.15 or later
    stet prove          # proves the claims
    stet test           # runs the tests, of which the page tests need Chromium
    stet release        # writes the site to site/dist

The page is written in Stet, whose pages are experimental. It has only been tried in Chromium.

## From a new game to a first baby

1. Open the page. Clover is alone at seven o'clock.
2. Press "Pose", and then "Spider".
3. Drag the three green fingertips into their rings, or press "Finish the pose for me".
4. Press "Introduce the Spider". The nursery opens, with Clover and Barnaby the Spider as the parents.
5. Press "Make a baby". Two hands fly to the cradle, and the page says "It’s a Jackalope, a new
   species!" About once in 300 births, a change at birth makes it a Fawn instead.
6. Press "Turn on the light". The baby is called Pip, and the page shows how to make it from Clover's
   left hand and Barnaby's right.

## The rules

The rules in bold must always hold. Each part ends by saying what's proved for every input, and what's
only tested. The proofs share three gaps.

- A proof says what's true when the code finishes, and doesn't rule out a crash.
- The proofs about screens say only when a screen may ask for something, such as a baby, a new walker
  or a goodbye. It's only tested that the page then does as it was asked, that nothing else makes the
  same change, and that each screen shows the right animal.
- No proof covers saving.

Nothing checks the chimes, the details of the hazards' pictures, or most of the furniture and the
dreams' scenery.

### Hands

**Every creature is the true shadow of two hands, each with five fingers bent within their limits.**

|         | Knuckle     | Curl        |
|---------|-------------|-------------|
| Thumb   | 0° to 85°   | -15° to 60° |
| Fingers | -35° to 90° | 0° to 100°  |

A whole hand turns up to 180° either way, reaches from -75 to 15 mm, and shifts up to 20 mm either way.
Hands are flat and parallel to the wall, so the lamp only magnifies their outline. Animals fidget by up
to 9°, except for someone who asks for less motion.

The limits are *proved*: a joint stays within them, and can go anywhere between them without moving
another. It's also proved that a fidget moves only knuckles, and that an animal's portrait and the
outline that's judged come from the same hands.

It's *only tested* that fingers keep their lengths and stay on their palms, that the hands always
overlap, that a fidget keeps to its 9°, and that the outline is dark just where a bone stops the light.
Each kind of picture is compared with the right hands, for a few animals at rest. Of the fidgets on
screen, only the walker's is seen to happen.

### Posing

In "Pose", you copy one of six classic poses or make up your own, by dragging the hands, or from the
keyboard with the sliders. A press on a wrist's disc takes that wrist, unless the front hand's disc or a
green fingertip covers the spot. That's so even inside a fingertip's white ring, so take that finger
from just beside the disc. Where the discs overlap, a near miss never takes the lower one. A friend that
you introduce is taken to meet Clover in the nursery, even if a hint asked for it.

**A pose of your own isn't lost by starting on another.** It's put aside until you press "Bring back my
pose", or a newer one of yours takes its place.

The rules for a press and for putting a pose aside are *proved*. It's also proved that dragging a
fingertip, a palm or a wrist moves only its own joints. It's *only tested* that the discs are painted
where they're pressed, that the drag then slides that hand, and that your pose outlasts each button and
a reload.

### Features and species

**An animal's abilities are judged from its outline alone.** Ears get past the cat, an eye sees in the
dark, jaws bite the ribbon, legs wade the milk, and a wing clears the blocks. Each mix of the five is a
species, so the "Album" has 32 to find. Each of its pages shows the earliest of that species who's
still here, or else "?".

An animal is judged at rest, at life size and facing right, on a grid of 2.5 mm. Its height and width
are those of its dark cells, plus one cell, rounded up to a millimeter. The height is shown beside the
features of the walker, a newborn and the pose that's being made. A hole under 60 mm² isn't an eye, and
the other measurements are at the top of site/src/rules/anatomy.stet.

It's *proved* that two outlines with the same cells, wherever they lie, have the same species and size,
and are alike to every wall, except that a cradle asks who was born. The rules for size and for a hole's
area are proved on the grid, and a species has just the features that were found.

Finding each feature, eyes included, is *only tested*. Tests also show that the judged size is from
0.1 mm under to 5.5 mm over the drawn one, that sliding both hands together changes neither species nor
size, and that all 32 species can be posed.

### The wall

At the "Wall", you drag the lamp or use the arrow keys. The walker follows the lamp, grows as the lamp
nears the wall, and shrinks as it comes back. It has to eat every crumb, fit through every doorway and
get to bed. Any animal can use its features, but from nine o'clock the bed is a cradle, which takes only
a baby. Pressing "Wall" turns off the light and gives the arrow keys to the lamp. Stepping onto it with
the arrow keys leaves them to step through the screens.

A list ticks off what the wall asks for, including a height. **An animal with every tick but the
crumbs' can finish that wall, and one that lacks any other tick can't.** That one is offered a new
friend or the nursery, where "Wanted" gives the wall's features and least height.

**A sleeper fits its bed.** Once a walk is over, the lamp draws back until the sleeper is at most 140 of
the picture's units wide and 100 tall. The goodnight card is to its left, or in a narrow window under
the picture.

The rules of a walk are *proved*.

- A walker's middle never gets into a hazard, or past it, without the feature that it takes, and only
  one with jaws counts as having bitten the ribbon. It never skips a doorway, or is in one that's too low.
- Until it's in bed, it eats a crumb just when it comes within 45 units and the crumb is at 35% to 85%
  of its height. One that can pass everything goes toward the lamp at full speed. Its features and its
  life size never change.
- An animal has a wall's height just if some zoom of the lamp suits it at each crumb and each doorway.
  The height that's given is the least that does.
- On all seven walls and 32 dreams, just the animals that have the height and the features, and suit the
  bed, can be led to the end, and from wherever they are.
- The lamp draws back a step at a time, and only until the sleeper fits or the lamp can go no further.

It's *only tested* that the night's cradles take only babies, that the list and the offers of help
follow these rules, and that the pointer and the keys lead an animal to bed. Tests also show that each
hazard has its own picture and gives way to its own feature, that the ribbon is painted whole or bitten,
that an eye shines in the dark, that the animal in each hour's hint can finish that wall, and that every
wall takes the tallest possible animal, of 413 mm. The size that counts as fitting a bed is only tested
too, as is that any sleeper can shrink to it, clear of the card.

### Who is walking

To change the walker, pick another from the shelf at the Wall with the light off, or press "Take … to
the wall", under the light, beside a newborn or in a hint. A new walker starts the wall or the dream
again. **Nothing that you only look at, introduce or breed changes who is walking, or how far it has
got.**

It's *proved* that a new walker is asked for only by such a pick, or by taking an animal to the wall.
Only the Wall asks the walker to move, and other screens ask for a fresh start only for a dream or a new
night. It's *only tested* that just the Take buttons take an animal there, that just the Dream buttons
start a dream, and that a change to the family restarts the walk only if the walker has gone.

### Babies

**A baby always receives exactly one hand from each parent, with any small change recorded.** In the
"Nursery", it takes one parent's left hand and the other's right. Two babies in three get a nudge to one
joint, of at most 12 degrees or millimeters, which can gain or lose them a feature. A baby is called a
new species if no other of that species was here when it was born. Any change of parents empties the
cradle, and the baby stays on the shelf.

The rule in bold and the limit of 12 are *proved*. Every baby has two different, older parents, and its
record has the nudged joint's true value before and after. A nudge moves just that joint, by its full
amount or as far as the limit. Any two different animals who are still here can have a baby, and no
others. Every screen asks for one only from the nursery's two parents, each on its own side.

It's *only tested* that those parents are the ones who were picked, that the record is printed rightly,
how often a nudge comes, and that each hand, joint and amount is as likely as another.

### The light

"Turn on the light" shows the hands behind an animal, how to pose them, and what changed at its birth.
At the Wall it shows the walker. Elsewhere it shows whoever was last introduced, born, opened in the
album, picked under the light or chosen to walk, or in the nursery the baby in the cradle. If that one
has gone, the light stays on and shows the walker. Picking from the shelf in Pose or the nursery doesn't
change whom it shows.

It's *proved* that a shadow has one label for each of its features, which names it and points to a place
where it was found. That each label is inside the picture and clear of the others is *checked on every
call*. It's *only tested* that there's always room for that, that the labels reach the canvas, that none
hides a line or a dot, that nothing else covers one, and that the words for each hand's direction and
for the wrists are true.

### Dreams

Once all seven walls are done, each page of the album has a "Dream" button. It starts that species' own
wall from the beginning, even if that dream was under way, and an hour's button returns to the night. A
dream has one hazard for each of its species' features, a doorway or two, at least three crumbs and a
cradle, laid out in the same way every time. It takes an animal of 150 mm and none shorter, and its
cradle takes only a baby of exactly that species.

**A page has a star just when a baby of that species has finished its dream since the night began.** The
first to finish keeps the credit, and the walk that earns the last star has an ending of its own.

A dream's hint is at the Wall, and gives the first of these that applies.

1. It names the earliest baby that can finish.
2. It names two parents whose baby could finish if nothing changed at birth. They're the earliest on the
   shelf for the left hand, and then for the right, and neither is a baby.
3. It offers a friend to pose. That's the first classic that would alone let the hint name parents, or
   else one of two poses of the hint's own, called donors.

**From any family, following the hint leads to a baby that can finish, after at most two new friends and
one birth with nothing changed.**

The rule for a dream's cradle and the hint's order are *proved*. If the donors' baby could finish, it's
proved that the hint leads within those steps to an animal with the hands to finish. It's also proved
that a walk earns a missing star just if it has finished that page's dream, which only a well-fed baby
of that species can, and that no walk removes or renames a star. That neither donor is of the dream's
species is *checked on every call*.

It's *only tested* that each of the 32 dreams has its hazards, its 150 mm, a layout of its own, a pale
sky, and donors whose baby can finish. Tests also cover giving the star and its name, the ending, the
album, posing a donor, and that the hint tells babies from grown-ups, keeps up with the dream and the
family, and has buttons that do as they say.

### Goodbyes

**Short of a new night, nobody leaves without a yes to a question that names them, and Clover never
leaves.** Under the light, every other animal has a button such as "Let Barnaby go", in the corner of
the picture, or under it in a narrow window. The question says that this can't be undone, and whether
the animal is the only one of its species. It's withdrawn if another tab makes it untrue.

**An animal that has been let go stays off the shelf, and its name isn't given again that night.**

- It's gone from the picture rail, the nursery's choices and the morning's counts too, and no hint names
  it or counts on its hands. The others keep their names and their order.
- If it was walking, Clover takes its place. If the nursery had it chosen, the earliest on the shelf who
  isn't chosen does.
- The hours and the stars stay. A star that it earned, and its babies' birth records, still name it.

It's *proved* that every screen asks for a goodbye only after a yes to "Let … go?", with that animal's
name, and that it takes just that animal, if it's still in its place and isn't Clover. Nothing else that
can be done to a family removes or changes anyone, and nothing brings back, renames or reorders them.
Every family has Clover, and no hint names an animal that has gone. The name that's chosen for a
newcomer is the next on the list, counting those who have gone, and a posed friend gets it.

It's *only tested* that a baby gets its chosen name, and that the first 200 names all differ. Tests also
cover the rest of the question, its withdrawal, what the screens leave out, and who takes a place.

### Saving, and new nights

The family, the hours, the stars and the pose that's being made are saved in the browser, and shared by
its tabs. The walk isn't saved, so a reload starts the night's latest wall again with Clover.

"Start a new night", in the album, asks first. It then leaves Clover alone, clears the hours and the
stars, and closes the dreams. **A new night starts every tab afresh, and nothing else that another tab
does restarts the walk, unless it lets the walker go.** Once a tab learns of it, even after being frozen
or away, it has Clover at the start of seven o'clock, an empty cradle, no goodbye's question and none of
last night's choices. It stays on its screen, and keeps the pose that's being made.

It's *proved* that a new night is asked for only after a yes to some question, and that no introduction,
birth or goodbye changes the count of nights that's saved with the family. A saved family is *checked
whenever it's read*, against the joints' limits and the pedigrees.

The rest is *only tested*, including that a tab that hasn't yet heard of a new night doesn't finish a
wall, breed or let anyone go in it. Chromium's own Back and freezing were tried by hand.

## Limits

- **The grid can misjudge an eye.** It can miss a gap of up to 3.5 mm, so a nearly closed hook may
  count as one. It has also missed closed holes of up to 80 mm².
- **A fidget may hide a feature for a moment,** though the animal still has it.
- **Each joint is limited alone.** Fingers curl in the plane of the palm, and may cross as if at
  different depths, so some poses are beyond a real hand.
- **A doorway or a hazard holds only an animal's middle.** It can grow while its tail is still in a
  doorway, and a long nose can reach over a hazard that stops it.
- **The light's words are rough, and its picture is exact.** The words give eight directions, a few
  kinds of bend, and the way from the left wrist to the right one to the nearest centimeter at life
  size. Wrists that are under 5 mm apart are said to be together.
- **Only one pose is kept aside,** and any that you've changed counts as your own. So moving one finger
  of a classic, and then finishing or leaving it, loses the older pose without warning.
- **Stepping through a parent's list past the other parent swaps them.** Each step with an arrow key is
  a choice, and nobody can give both hands.
- **A family has no limit.** Every outline is judged again when someone joins or goes, which takes
  about 2 s with 600 on the shelf. Those who have gone aren't judged, but stay in the saved family
  until a new night, for their names and their babies' pedigrees.
- **A hint takes longer with more friends.** It may judge a baby for every two of them, which takes
  about 3 s with 40 and minutes with 600. A worker does that while the page goes on, as was measured by
  hand. If the worker's script can't be loaded, the page does it, and stands still meanwhile.
- **A damaged family is set aside whole.** The page says so, and starts again with Clover. The notice
  goes when the family is next saved, and the damaged text is then kept in the browser's storage under
  "family.unread", but the page can't bring it back. The hours and the stars stay and the names are
  given again, so a newcomer may seem to have earned a star.
- **If the family is damaged while a tab is open,** that tab shows the notice but keeps the family that
  it had. If another tab then starts a family afresh, the first tab's choices can pass to the newcomers.
- **Damaged stars are set aside whole,** and the album says so.
- **Damaged hours or a damaged pose start afresh without a notice.**
- **If the browser has no room, a change is lost at the next reload,** even a goodbye. The page says that
  it couldn't save.
- **If two tabs save at the same instant,** one change can be lost without warning.
- **A version from before goodbyes doesn't know of them.** It shows those who have gone, and if it adds
  an animal, they're back for good.
- **A version from before nights were counted doesn't count them.** Newer tabs may miss a new night
  that it starts, or take its save for one. A damaged family loses the count too.

## The code

site/src/rules/ has the rules, with no vars or views. A pose (`hand`) becomes `bones`, which cast a
`shadow`, in which `anatomy` finds the features. `family` has inheritance and goodbyes, `walk` has the
game, `finishing` proves who can finish a wall, and `bench` keeps the pose that's being made. `dreams`
lays out the dreams, and `stars` keeps their credits. `hints` chooses a baby, parents or one of the
`friends`, whose donors get their hands from `ideals`, and `following` proves where that leads.

site/src/paint/ draws things. `layout` places the `hands` and the `diagram` of their shadow in a wide
or a narrow picture, and `labels` finds room for the diagram's labels.

The page itself is in site/src/.

- `app` has the page's view, and the claims that cover every screen.
- `home` holds what's saved, and `play`, `studio`, `nursery`, `light` and `dream_hint` hold the rest of
  the state. `forgetting` says which choices a tab forgets, and when.
- `navigation` leads from screen to screen, `arrow_keys` gives the keys to the lamp, and `questions` asks
  before a goodbye or a new night.
- Each `_screen` is a view, and each `_scene` paints on the `stage`. The `masthead` is above the screen,
  the `shelf` is below it, and `portrait` has the small views that they share.
- Tests are beside what they test, and the page tests share helpers.tests.

The page uses Stet's look, tabs, dialog and icons. It leaves out widgets/shortcuts, since the arrow
keys are held and not pressed, and extra/gestures, since nothing is panned or pinched. It leaves out
widgets/toasts too, because the caption under the picture gives the news.
