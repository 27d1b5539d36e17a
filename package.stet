stet 55 sha384:26ddffcae810c9e652173bd82c143449b901fbec22662ef3d37be99e9c436ea6b13803723d2f2c6d0cbd96cded67af8a

// All that this program may access. If its code needs more, stet check says what to add.
limits src/main.stet
  may run nothing
  // What really happened is known only at the scribe's desk, and real dates only to the scribe and
  // the mason who cuts the epitaphs. Rulers and the historian can't ask for either.
  only src/session may use src/events.draw
  only src/court, src/pages, src/people may use src/people.life_of
