// The exact figures here are from mpmath, at 60 digits.

test "the chi-squared tail is right, however small" {
  (degrees, statistic, expected) = each(
    (3, 0.0, 1.0),
    (3, 1e-6, 0.99999999973404),
    (3, 7.8, 0.050331097859853),
    (3, 1000.0, 1.7994208765314e-216),
    (5, 0.5, 0.99212329323263),
    (5, 11.0, 0.05137998348307),
    (5, 200.0, 2.8406228986415e-41),
    (9, 1.0, 0.99943750269783),
    (9, 17.0, 0.048715976147641),
    (9, 1300.0, 3.0937161204683e-274),
  )
  expect (chi_squared_tail(u8(degrees), statistic) / expected).is_near(1.0, 1e-12)
}

test "the chi-squared tail falls from 1 to 0, over statistics of every size" {
  degrees = u8(each(3, 5, 9))
  var last = 1.0
  for i in -1300..80 {
    tail = chi_squared_tail(degrees, F64.pow(10.0, F64(i) / 4.0))
    expect tail <= min(last + 1e-15, 1.0)
    last = tail
  }

  expect last == 0.0
}

test "the F distribution's quantiles are right, out to the last level under 1" {
  (degrees, level, expected) = each(
    (3.0, 0.5, 1.0),
    (3.0, 0.95, 9.27662815314),
    (3.0, 0.9999999999999999, 61606388503.5),
    (6.0, 1e-300, 7.47672299472e-201),
    (6.0, 0.7, 1.53179933552),
    (15.0, 0.95, 3.28738210464),
    (297.0, 0.01, 0.0382204036484),
    (297.0, 0.8, 1.55672848517),
    (297.0, 0.85, 1.78528538387),
    (2999997.0, 1e-20, 3.7411013033e-14),
    (2999997.0, 0.82, 1.63013777173),
    (2999997.0, 0.83, 1.67488916109),
    (2999997.0, 0.95, 2.60491225971),
    (2999997.0, 0.9999999999999999, 25.7991003218),
  )
  expect (f_quantile(degrees, level) / expected).is_near(1.0, 1e-8)
}
