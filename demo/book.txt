Pip the mouse lived under the old oak tree.
One morning she found a bright red button in the grass.
It was round, and smooth, and nearly as big as her head.
“What a fine hat!” she said, and she put it on.
Then Pip marched proudly home to show her brothers.
