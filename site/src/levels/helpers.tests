import ../rules/helpers { drawing }
import ../rules/water { Move }
import ./draft { Draft }
import ./level { clockwise, counterclockwise }
import ./made { Made }
import ./made_code { code_of }

pub const kite_picture = "...R... ..RGO.. .RGWGO. ..VGV.. ...V... ...W... ..W...."
pub const kite_moves: List<Move> = [counterclockwise(3, 2, 2), :drift, clockwise(4, 1, 0)]

pub const grown_kite = "...R.... ..RGO... .RGWGO.. ..VGV... ...V.... ...W.... ..W..... ........"

// No pond that can be finished has more moves than these.
pub const longest_moves: List<Move> = [
  clockwise(5, 0, 0), :drift, :drift, :drift, counterclockwise(5, 3, 0), :drift, :drift, :drift,
  counterclockwise(5, 0, 3), :drift, :drift, :drift, clockwise(5, 3, 3),
]

pub fn drafted(name: Str, picture: Str, moves: [Move]) -> Draft {
  Draft.of(name, drawing(picture), moves) else panic("the workshop couldn't hold it")
}

pub fn kite(name: Str = "Kite") -> Draft { drafted(name, kite_picture, kite_moves) }

pub const kite_code = "made-50-BwABAAAAEyAAATQyAABTUAAABQAAAAQAAABAAAAy_kn_S2l0ZQ17f723db"

pub fn finished(draft: Draft) -> Made { Made.finish(draft) else panic("it has a flaw") }

pub fn address_of(draft: Draft) -> Text { "/?pond={code_of(finished(draft))}" }
