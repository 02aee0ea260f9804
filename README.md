# glowheart

A toy heart of light-up cells, with a small pacer, as a Stet package. It's for illustration only.
