# The first option of each choice is what the checkout has today.
choice login: required, guest
choice button: bottom, top, sticky
choice cards: saved, typed
forbid login = guest, cards = saved
interact login, button
