// Small villages for the tests, whose gaps can be worked out in one's head.
import ./geometry { Point }
import ./pose { Pose }
import ./village { Bridge, Island, Landmark, Post, Village }

// A square that's four paces wide.
pub fn square(landmark: Landmark = :mill) -> Island {
  corners = [(200, -200), (200, 200), (-200, 200), (-200, -200)]
  Island { landmark, shore: corners.map(((x, y)) => Point { x, y }) }
}

// These posts stand two and a half paces from the middle of a square.
pub fn east_post(island: Size) -> Post {
  Post { island, foot: Point { x: 200 }, tip: Point { x: 250 } }
}

pub fn west_post(island: Size) -> Post {
  Post { island, foot: Point { x: -200 }, tip: Point { x: -250 } }
}

// Each bridge runs east from one square to another, and spans from three to five paces. So it fits
// when their middles are from 800 to 1000 apart.
pub fn squares(count: Size, links: [(Size, Size)]) -> Village {
  Village {
    islands: List.filled_by(count, index => square(Landmark.all[index])),
    bridges: links.map(((from, to)) => {
      Bridge { from: east_post(from), to: west_post(to), length: 5, slack: 2 }
    }),
  }
}

// Pond, Mill, Keep and Chapel. Bridge D is less than a hundredth of a pace from straining.
pub const moored_larkrise: List<Pose> = [
  Pose(20, -300, 299), Pose(-730, -870, 340), Pose(560, -1120, 5), Pose(-280, -2120, 329),
]

// Barn, Keep, Beacon, Stones, Orchard, Market, Pines, Mill, Chapel and Pond.
pub const moored_high_haven: List<Pose> = [
  Pose(10, 90, 14), Pose(20, 1300, 3), Pose(-1390, 540, 354), Pose(-1160, 1720, 348),
  Pose(-950, -650, 8), Pose(1190, 620, 5), Pose(-240, 2540, 1), Pose(300, -1160, 4),
  Pose(-2330, 1380, 2), Pose(1510, -740, 4),
]

// The two bridges run side by side. One is at its longest and the other at its shortest, so there
// are angles at which the posts can't be rounded to suit both.
pub fn locked_pair() -> (Village, List<Pose>) {
  bridges = [(97, 5), (-61, 7)].map(((y, length)) => Bridge {
    from: Post { island: 0, foot: Point { x: 200, y }, tip: Point { x: 250, y } },
    to: Post { island: 1, foot: Point { x: -200, y }, tip: Point { x: -250, y } },
    length,
    slack: 2,
  })

  (Village { islands: [square(), square(:keep)], bridges }, [Pose(0, 0), Pose(1000, 0)])
}
