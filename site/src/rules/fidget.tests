import ./look
import ./patterns { Pattern }

test "the rabbit twitches her ears, and nothing else" {
  resting = Pattern.rabbit.hands()
  moving = fidget(resting, look.of(resting).marks, 0.1, true)
  moved = hand.all_joints().filter(joint => moving.left.at(joint) != resting.left.at(joint))
  expect moved == [:knuckle(:middle), :knuckle(:ring)]
  expect moving.right == resting.right
}
