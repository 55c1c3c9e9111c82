# Notes

## Open questions about the spec
- **When a part has several ways in, what covers it?** We take it to be the way by which the work on it began. That way stays open until the part is back and fastened, even if another has been opened since.
- **Is a bad part that nobody has touched yet "unfinished work"?** We say yes. Nothing in front of it goes back on, unless it would still have a clear way in, or it's dropped as a target.
- **Can any seal be reused?** We say no, since each disturbed seal adds its replacement. A fastener can, unless its guide says `single_use`.
- **Who may see what?** We assume one maker. Anyone may sign up as a technician and read its guides, an admin appoints the engineers, and a repair is seen only by its technician.

## Rules that must always hold
1. I'm never told, or allowed, to take a part off while another part blocks it or a fastener holds it.
2. I'm never told, or allowed, to put a part back over unfinished work.
3. By the time my repair is finished, every fastener that came out was counted back in or recorded as replaced.
4. Each seal that I disturb adds a new seal and its test, and I can't finish without both.
5. A compartment of my tray holds one set of fasteners, and they stay there until I take them out.
6. Whatever has happened so far, the plan leads from there to a finished repair.
7. Nobody else sees or changes my repair, and its guide never changes under me.
