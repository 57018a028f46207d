# Notes

## Open questions
The brief leaves these open. Each says what the app does today.

- **Does giving pollen count against a plant's limit?** Yes. A planned cross takes one place on each of its two plants.
- **How close is a close ancestor?** A parent or a grandparent of both plants, unless the geneticist chooses another depth. A plant and its own parent or grandparent are flagged too. A flag warns, and doesn't forbid.
- **When is a founder neglected?** When it has less than an even share of the planned offspring. The even share is divided among the founders that a living plant or a planned cross still carries.
- **May a plant be crossed with itself?** Not in the plan. A plant that came from selfing can be recorded, with the same plant as both parents.
- **What if only one parent is known?** The plant can't be recorded that way. It's either a founder or has both parents in the studbook.

## Rules that always hold

### Who may do what
- A visitor sees nothing of the garden. Nor does someone who has joined, until a geneticist lets them in.
- A curator sees the whole studbook and the whole plan.
- Only a geneticist records plants and their parentage, gives plants to curators, changes the settings, starts a season and gives out roles. A geneticist can look after plants too.
- Only a geneticist can see or change where a founder was collected in the wild.
- Only a plant's curator, or a geneticist, sets its limit or says that it has died.
- Only the curator of one of its plants proposes a cross.
- Nobody agrees for a plant that they don't look after, not even a geneticist.
- Only the curators of its plants, or a geneticist, call a cross off or mark it as pollinated.

### The plan
- A cross enters the plan only when both plants' curators agree.
- No plant is in more planned crosses than it can bear this season, even if agreements arrive at the same moment or its limit is lowered.
- A dead plant's cross never enters the plan.
- A cross keeps the two plants that it was proposed with, so nobody's agreement is moved to another pair.
- Once a season has ended, its crosses don't change.

### Ancestry
- Every plant traces back to founders, and none is its own ancestor.
- Each cross takes exactly half its ancestry from each parent.
- Every planned cross counts equally, and a proposal doesn't count at all.
- The chart has every founder, including those with no share.
