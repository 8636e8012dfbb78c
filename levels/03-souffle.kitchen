title: It Worked in Rehearsal
story: Ada heats the oven for the souffle, Bo bakes it, and then Cy turns it up for pizza. They've
story: always happened to arrive in that order. Bo even makes sure that the oven is hot.
lesson: Order violation. If nothing enforces an order, it takes no interruption at all to break it.

pot oven 0
pot baking 0
ruined if baking = 1 and oven > 200: The souffle burns. It's later sold as a hockey puck.

cook Ada
  oven = 180: sets the oven to a gentle heat
cook Bo
  await oven > 150: feels that the oven is hot
  baking = 1: slides the souffle in, on tiptoe
  baking = 0: lifts out a perfect golden cloud
cook Cy
  await oven > 0: sees that the oven is on already
  oven = 250: turns it up to Naples
