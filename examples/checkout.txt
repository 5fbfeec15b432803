# Twelve choices for a shop's checkout. The first option of each is what the shop has today.
choice login: required, guest
choice button: bottom, top, sticky
choice pages: three, one
choice progress: off, on
choice wallet: off, on
choice cards: saved, typed
choice coupon: field, link, none
choice shipping: late, early
choice badges: off, on
choice address: manual, lookup
choice summary: folded, open
choice upsell: on, off

# Guests have no saved cards, and a single page has no steps to show.
forbid login = guest, cards = saved
forbid pages = one, progress = on
forbid button = sticky, wallet = on, summary = open

interact login, wallet
interact button, pages
interact coupon, shipping
interact login, address
