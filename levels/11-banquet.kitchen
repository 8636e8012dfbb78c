title: The Royal Banquet
story: Four cooks balance the royal curry, each matching one flavor to another. Almost any
story: balance will do, but legend tells of one so perfect that the flavors cancel out.
lesson: Some bugs hide among millions of states, where no amount of tasting would find them. That's
lesson: what a systematic search is for.

pot salt 0
pot lime 0
pot chili 0
ruined at the end if salt = 5 and lime = 5 and chili = 5: The curry curdles. The monarchy falls.

cook Ada
  taste salt: tastes for salt
  salt = seen + 1: corrects the salt
  taste salt: tastes for salt again
  lime = seen + 1: squeezes lime to match
  taste lime: tastes for lime, and winces
  chili = seen + 1: answers it with chili
  taste chili: tastes for chili, and hiccups
  salt = seen + 1: calms it with salt
cook Bo
  taste lime: tastes for lime
  lime = seen + 2: corrects the lime
  taste chili: tastes for chili, bravely
  salt = seen + 2: salts to match
  taste salt: tastes for salt
  chili = seen + 2: hides it under chili
  taste lime: tastes for lime, with what's left of his tongue
  lime = seen + 2: corrects the lime again
cook Cy
  taste chili: tastes for chili
  chili = seen + 3: calls that baby food, and fixes it
  taste lime: tastes for lime
  salt = seen + 3: salts it like a margarita
  taste salt: tastes for salt
  lime = seen + 3: limes it like a margarita
cook Di
  taste salt: tastes for salt, with a pipette
  chili = seen + 4: titrates the chili
  taste chili: measures the chili
  lime = seen + 4: buffers it with lime
  taste lime: takes the pH
  salt = seen + 4: precipitates some salt
