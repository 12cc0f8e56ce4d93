import ./space { xy }

const elbow = [xy(0.0, 0.0), xy(8.0, 0.0), xy(8.0, 8.0)]

expect smoothed(elbow) == [xy(0.0, 0.0), xy(6.0, 0.0), xy(8.0, 2.0), xy(8.0, 8.0)]
expect resampled(elbow, 6.0) == [xy(0.0, 0.0), xy(6.0, 0.0), xy(8.0, 4.0)]
expect nearest(elbow, xy(11.0, 4.0)) == Nearest { at: xy(8.0, 4.0), along: 12.0, offset: -3.0 }
expect nearest(elbow, xy(2.0, 1.0)) == Nearest { at: xy(2.0, 0.0), along: 2.0, offset: 1.0 }
