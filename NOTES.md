# Notes

No question about the spec is open.

## Rules that always hold

### Who may do what
- A visitor sees nothing of the garden. Nor does someone who has joined, until a geneticist lets them in. A curator sees the whole studbook and the whole plan.
- Only a geneticist records plants and their parentage, gives plants to curators, changes the settings, starts a season and gives out roles. A geneticist can look after plants too.
- Only a geneticist can see or change where a founder was collected in the wild.
- Only a plant's curator, or a geneticist, sets its limit or says that it has died.
- Only the curator of one of its plants proposes a cross. Nobody agrees for a plant that they don't look after, not even a geneticist.
- Only the curators of its plants, or a geneticist, call a cross off or mark it as pollinated.
- No press on a button that has just moved agrees to a cross, or makes a geneticist, without a question that names the pair or the person.

### The plan
- A cross enters the plan only when both plants' curators have agreed and neither agreement has ended, even if the ending and the last agreement arrive at the same moment.
- An agreement to one of this season's proposals ends for good when:
  - its curator is disabled or put back to waiting, even if that was saved by an earlier version;
  - the plant that it was given for goes to another curator; or
  - an edit to any plant's parentage, or to the depth or the level, leaves the pair with a flag that it didn't have just before. Two flags are the same if they have the same relation and ancestors.
- No plant is in more planned crosses than it can bear this season, even if agreements arrive at the same moment or its limit is lowered.
- A dead plant's cross never enters the plan, and a dead plant is left with no proposal and no unpollinated cross this season.
- A cross never names someone as proposing it, agreeing to it or calling it off who didn't.
- A cross keeps its two plants, its note, its proposer and the time when it was proposed. Once it's planned, it also keeps who agreed.
- A cross only leaves the plan by being called off, which can't be done while it's ticked as pollinated.
- A cross never changes after it's called off, or after its season has ended.

### Ancestry and flags
- Every plant traces back to founders or unknown parents, and none descends from itself, by any mix of cuttings and parents.
- Each cross takes exactly half its ancestry from each parent. Every planned cross counts equally, and a proposal doesn't count at all.
- No founder is credited with unknown ancestry. In every plant, and every chart that has a cross, the founders' shares and the unknown share add up to exactly the whole.
- The chart has every founder, including those with no share.
- A cutting is never a founder. It counts as its original, the plant that begins its chain of cuttings, in every share, generation, flag and inbreeding figure, whether it's crossed or is a parent.
- With a level chosen, no pair at or above it is ever shown without a flag. The level never removes or changes a flag that the depth gives.

### Lists and saved data
- The unused list has each neglected founder's best carriers: an unused plant with most of that founder, and one with most among those whose limit is above 0, if any carries it. Only such plants follow its first 50.
- Every living plant that carries a founder can be reached from that founder's page, and each of a curator's living plants from their "Propose a cross".
- How a heading's words are spaced never changes what's imported.
- A garden that an earlier version saved still opens.

## Other rules that you'd notice

### People
- "Make geneticist" asks first. It gives the person's name and address, and says that they'll see the wild sites and can disable other geneticists. "Let in", "Enable" and "Invite" take one press, even for a geneticist.
- An invitation still works after its sender is disabled or demoted.
- Someone who is disabled keeps their plants until a geneticist gives them to someone else.
- Deleting an invitation leaves that person's plants with "Someone who has left", until a geneticist gives them out again. Inviting the same address doesn't give them back.

### The studbook
- No two plants have the same name, whatever its case. A pedigree is at most 40 generations deep.
- A plant is a founder, a seedling or a cutting. Each of a seedling's parents is either in the studbook or unknown, and one that came from selfing has the same plant as both. In the form, Unknown has to be chosen, and a blank parent is refused.
- A cutting, which includes a division or a graft, can be of any other plant, even a dead one or another cutting. Its curator, limit, life and crosses are its own, and so is whether it's unused. It says "Cutting of" and its source where other plants show their parents, and in a family tree its original's parents come next.
- Founders are taken to be unrelated and not inbred. So is each unknown parent, which is a different plant of generation 0. It's never an ancestor in common, and never makes full siblings.
- A new plant's limit is 0 until someone sets it, and a limit is at most 999.
- A plant can only be deleted if it has no offspring and no cuttings, and has never been in a proposal.
- A plant's page lists all the offspring and cuttings that were recorded as its own, on one page, and not those of its cuttings.
- A founder's carriers, and the plants to begin a cross with, come 25 to a page unless another size is chosen, with their total and a search by name that covers every page. The carriers with most of the founder come first, and otherwise plants are in the order they were recorded.

### Imports
- An import only adds plants, and adds none if any row is refused.
- In a heading, any run of spaces of any kind, line breaks or underscores counts as one space, and as nothing at either end. Headings that still aren't in the guide are ignored, but two that come to the same name get the sheet refused.
- A name can't have a line break inside it, though one after it is trimmed like a space. Other cells may hold line breaks, and a plant that's already saved with one in its name stays usable.
- A curator written with an @ is found by their email address alone, since people choose their own names.
- A parent, or the source under "cutting of", may come later in the sheet. A cutting's parents must be blank, and a row with just one blank parent is refused. A parent written "unknown", in any case, is unknown, unless a plant in the studbook or the sheet has that name.
- A sheet with a circle is refused with the line of a plant that's in the circle, and one with too many generations with the line of a plant in generation 41.

### Crosses
- Proposing a cross is agreeing to it, so one between a curator's own plants is planned at once.
- A plant can't be crossed with itself. A seed parent and a pollen parent have one cross a season, and the reverse cross is a different one. Once it's called off, the pair can be proposed again, which takes two new agreements.
- A planned cross takes one place on each of its two plants, so giving pollen counts against a limit. A proposal holds no place. It's refused if either plant is already full, and waits if one fills up later.
- "Agree" asks first, showing the pair, its inbreeding and any flag. The question stays about that proposal, and cancelling changes nothing. If the proposal is called off, lapses, loses its room or stops waiting for that curator, the question says so, and can't be agreed to. A changed flag does the same, and once the question has shown that, changing it back doesn't revive it.
- Someone who proposes, agrees to or calls off a cross is asked to decide again if it has been planned, or its flag has changed, since they saw it.
- When an agreement ends, the proposal stays, and waits for whoever has yet to agree, its proposer included. A planned cross stays in the plan. Losing a flag, a worse figure under the same flag, or renaming a plant ends no agreement.
- If those who agreed to a planned cross aren't its plants' curators today, it says "Agreed by" and their names wherever it's listed with its curators. It doesn't if its two curators have only swapped plants.
- The download has the planned crosses that match the search, and its last column names who agreed to each. The seed parent's side comes first, and a person is named once.
- A plant's death calls off its proposals and its unpollinated crosses, and undoing the death doesn't bring them back.
- A cross's tick can't be removed while either plant is dead. If it was a mistake, the plant's curator or a geneticist undoes the death, removes the tick and records the death again, which calls the cross off.

### Flags
A flag warns, and doesn't forbid. The geneticist chooses the depth and the level in Settings, and both last from season to season.
- **The depth** is from 1 to 4 generations, and begins at 2, which is grandparents. It flags a pair that has an ancestor in common within that many generations of both, and a plant counts as its own ancestor. The flag names the nearest, as in "Okafor, Lindqvist and Marchetti", and names originals in place of cuttings. Two plants with one original are "Same clone" at every depth, with the inbreeding of a selfing.
- **The level** is Off, 3.125%, 6.25%, 12.5% or 25%, and begins at Off. A pair that the depth doesn't flag is flagged "High inbreeding" if its figure, before rounding, is at or above the level. That flag names no ancestors, and is followed by just the figure. In every other way it's a flag like the rest.
- **An inbreeding figure** says "at least" if its plant or pair has any unknown ancestry, and the level goes by that figure. One under 0.1% is then "at least 0%", and such a pair says "No known ancestor in common" in place of "Unrelated".

### The chart
- An even share is the known part of the charted crosses, or 100% if nothing of them is known, divided among the founders that a living plant or a planned cross still carries.
- A founder is neglected below an even share, fading below half of one, and dominant above twice one. With no share it's missing, or lost if no living plant carries it.
- The first screen names up to five founders that are fading or missing, and only counts them if there are more.
- Effective founders is the square of the founders' summed shares, divided by the sum of their squares, or 0 if nothing is known.
- Wherever shares are shown, an unknown share above 0 comes last, as "Unknown", and the founders' percentages aren't scaled up to hide it. Unknown isn't a founder, so it has no petal or standing, and is never neglected.
- The preview of proposals takes the oldest first, and skips those that wouldn't fit.

### Suggestions
- Partners with room come first, then those that aren't flagged, and then those that add the most effective founders.
- The unused list ranks the living plants that are in no planned cross and carry a neglected founder, and shows just those founders' shares. It has the first 50, and then the other best carriers in the same order. Of two equal carriers, the one that ranks higher is the best. The ranking goes by these, in turn:
  1. Usable plants, whose limit is above 0, come first.
  2. Greater **need** comes first. That's the sum of a plant's founders' percentages, each weighted by how much of an even share that founder lacks.
  3. Lower **commonness** comes first. That's the same sum, weighted by how much of the living collection each founder has. An unknown share adds to neither sum, so with the same need, C × unknown comes before C × A.
  4. The plant that was recorded first comes first.

### Seasons
- There's always one season being planned. A geneticist ends it by starting the next, and its proposals lapse. Every limit then goes back to 0, unless the geneticist keeps them.
- An earlier season's chart follows today's studbook, so it shows corrected parents and founders that have since been lost.
