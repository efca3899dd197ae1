test "color planes round an odd size up" {
  shape = Shape { width: 5, height: 3, sampling: :yuv420 }
  expect shape.frame_size() == 15 + 6 + 6
  expect shape.planes().map(plane => (plane.offset, plane.width)) == [(0, 5), (15, 3), (21, 3)]
  expect Shape { ..shape, sampling: :yuv422 }.frame_size() == 15 + 9 + 9
  expect Shape { ..shape, sampling: :yuv444 }.frame_size() == 45
  expect Shape { ..shape, sampling: :gray }.frame_size() == 15
}

test "an area takes in every color sample that it touches" {
  blue = Shape { width: 8, height: 8, sampling: :yuv420 }.planes()[1]
  expect blue.samples_under(Area { left: 1, top: 2, right: 5, bottom: 4 })
    == Area { left: 0, top: 1, right: 3, bottom: 2 }
}
