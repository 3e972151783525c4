import ../rules/seasons { Season }
import ../rules/small_webs { web_of_links }

test "however much food there is, it's below the center, in the picture and apart" {
  (count, frame) = (each(1, 2, 6, 7, 13, 40), each(Frame.wide, Frame.tall))
  food = List.filled_by(count, i => "A rather long name for food {i}")
  web = web_of_links(food.map(name => ("raven", name[..], Season.winter)))
  tokens = centered(web, frame, "raven", [], food)
  expect tokens.size == count + 1
  for name in food {
    (placed, half_width) = (tokens[name], tokens[name].label_width * tokens[name].scale / 2.0)
    expect half_width < placed.center.x < frame.width - half_width
    expect tokens["raven"].center.y < placed.center.y < frame.height - 71.0 * placed.scale
    expect tokens.all((id, other) => id == name or not other.covers(placed.center, picture_radius))
  }
}

test "something that's both food and eater is drawn once, above" {
  web = web_of_links([("char", "cod", :summer), ("cod", "char", :summer)])
  tokens = centered(web, :wide, "cod", ["char"], ["char"])
  expect tokens.size == 2 and tokens["char"].center.y < tokens["cod"].center.y
}
