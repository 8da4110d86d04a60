stet 55 sha384:26ddffcae810c9e652173bd82c143449b901fbec22662ef3d37be99e9c436ea6b13803723d2f2c6d0cbd96cded67af8a

// All that this program may access. If its code needs more, stet check says what to add.
limits src/main.stet
  may run nothing
  // A forecast is read only where it's dealt out, and the rest of the game does no input or output.
  only src/game may use src/weather.Forecast.wind
  only src/session may use src/game.Game.view, src/game.Game.pass_night, src/game.Game.deal
  only src/main may use ports
