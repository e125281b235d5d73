# Notes

## Open questions about the spec
- **Is the block where a signal gap begins or ends "crossed during" it?** We say yes. It isn't
  served, even if bins were lifted on it before or after the gap, since a block that's wrongly shown
  as collected does more harm than one that's wrongly shown as waiting.
- **How many lifts make a block served?** We say one, on any part of the block. Each pass gives its
  count and says whether it was partial, so the office can ask for more.
- **How long a silence is a signal gap?** We say more than 30 seconds. It's a setting.

## Rules that must always hold
1. A truck's settled path never jumps. Each block begins where the one before it ended, or there's
   an explicit break between them.
2. A truck is never shown going the wrong way along a one-way block.
3. What has been settled is never revised.
4. While plausible paths disagree about a block, it isn't settled.
5. No bin lift counts twice, however often the radio repeats it, and none silently vanishes.
6. A block that was crossed during a signal gap is never marked as served.
7. A block where no bin was lifted is never marked as served.
