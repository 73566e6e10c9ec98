# Photos for Look-Alike Products

An HTTP photo store that serves a warehouse picker the one picture that best tells a product from
the look-alikes shelved around it.
