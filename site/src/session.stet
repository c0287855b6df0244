// The world, and what the viewer is doing to it.
import ./hand { Hand, Spot }
import ./world { World }

pub type Request = press(Spot) | move_to(Spot) | release | withdraw

pub type Session { pub readonly world: World, pub readonly hand: Hand = Hand() }

pub fn Session.new(take start: World) -> Session { Session { world: start } }

pub fn Session.obey(edit self, request: Request) {
  match request {
    :press(spot) => @hand.press(spot, @world.sky)
    :move_to(spot) => @hand.move_to(spot)
    :release => @hand.release(edit @world.sky)
    :withdraw => @hand = Hand()
  }
}

pub fn Session.advance(edit self, seconds: F64) {
  @world.advance(seconds)
  @hand.carry(edit @world.sky)
}
