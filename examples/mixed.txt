# Twelve choices with two to four options each, and some 50,000 allowed variants.
choice login: required, guest, social
choice button: bottom, top, sticky, floating
choice pages: three, one, two
choice progress: off, on
choice wallet: off, on
choice cards: saved, typed
choice coupon: field, link, none
choice shipping: late, early
choice badges: off, small, large, animated
choice address: manual, lookup, map
choice summary: folded, open
choice upsell: on, off

forbid login = guest, cards = saved
forbid pages = one, progress = on, upsell = off
forbid button = sticky, wallet = on, summary = open
forbid badges = animated, address = map
forbid coupon = none, shipping = early, button = floating

interact login, wallet
interact progress, pages
interact shipping, summary
