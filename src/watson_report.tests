import math { pi }
import ./axis { Axis }
import ./checks { rounds_to }

fn axes(rows: [[F64; 3]]) -> List<Axis> { rows.map(row => Axis(row[0], row[1], row[2])) }

test "a report on a cluster of axes" {
  cluster = axes([
    [7.0, 0.0, 24.0],
    [7.0, 0.0, -24.0],
    [0.0, 5.0, 12.0],
    [0.0, 5.0, -12.0],
    [0.0, 0.0, 1.0],
  ])
  report = Watson.report_cluster(cluster)
  expect report.count == 5 and report.center == Axis(0.0, 0.0, 1.0)
  for i, strength in [0.909468, 0.0591716, 0.03136] {
    expect rounds_to(report.strengths[i], strength)
  }

  expect rounds_to(report.chance, 0.00219918)
  expect rounds_to(report.margin, 0.351717)
  expect rounds_to(Watson.report_cluster(cluster, 0.5).margin, 0.142414)
  expect rounds_to(Watson.report_cluster(cluster, 0.99).margin, 0.500440)
  expect rounds_to(Watson.fit_cluster(cluster).concentration, 11.6821)
}

test "a report on a girdle of axes" {
  girdle = axes([
    [24.0, 0.0, 7.0],
    [24.0, 0.0, -7.0],
    [0.0, 1.0, 0.0],
    [1.0, 1.0, 0.0],
    [1.0, -1.0, 0.0],
    [1.0, 0.0, 0.0],
  ])
  report = Watson.report_girdle(girdle)
  expect report.count == 6 and report.center == Axis(0.0, 0.0, 1.0)
  for i, strength in [0.640533, 0.333333, 0.0261333] {
    expect rounds_to(report.strengths[i], strength)
  }

  expect rounds_to(report.chance, 0.131055)
  expect rounds_to(report.margin, 0.574580)
  expect rounds_to(Watson.report_girdle(girdle, 0.5).margin, 0.188835)
  expect rounds_to(Watson.report_girdle(girdle, 0.99).margin, 1.06544)
  expect rounds_to(-Watson.fit_girdle(girdle).concentration, 19.1327)
}

test "axes that barely prefer their center have the widest margin" {
  crossed = axes([[1.0, 1e-9, 0.0], [0.0, 1.0, 0.0], [0.0, 0.0, 1.0]])
  for report in [Watson.report_cluster(crossed), Watson.report_girdle(crossed)] {
    expect report.margin == pi / 2.0 and report.chance.is_near(1.0, 1e-15)
  }
}

expect Watson.report_cluster([
  Axis(1.0, 0.0, 0.0),
  Axis(0.0, 1.0, 0.0),
]) fails :no_preferred_direction

expect Watson.report_cluster([]) fails :no_observations
expect Watson.report_girdle([]) fails :no_observations

test "a bad level is refused, whatever the axes" {
  level = each(0.0, 1.0, 95.0, F64.nan())
  observations = List.filled_by(each(0, 1, 3), i => Axis(1.0, F64(i), F64(i * i)))
  expect Watson.report_cluster(observations, level) fails :level_out_of_range
  expect Watson.report_girdle(observations, level) fails :level_out_of_range
}
