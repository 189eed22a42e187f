{"phase":"finished","periods":[{"first_interval":0,"last_interval":19,"starts_at":"2027-01-08T01:33:26.000Z","ends_at":"2027-01-08T01:33:46.000Z","trusted":true,"marks":[]}],"trusted":{"total":{"sent":3000,"errors":0,"response_ms":{"p50":40,"p90":40,"p95":40,"p99":40,"p999":40,"max":40}},"actions":{"browse":{"sent":2700,"errors":0,"response_ms":{"p50":40,"p90":40,"p95":40,"p99":40,"p999":40,"max":40}},"buy":{"sent":300,"errors":0,"response_ms":{"p50":40,"p90":40,"p95":40,"p99":40,"p999":40,"max":40}}}},"overall":{"total":{"sent":3000,"errors":0,"response_ms":{"p50":40,"p90":40,"p95":40,"p99":40,"p999":40,"max":40}},"actions":{"browse":{"sent":2700,"errors":0,"response_ms":{"p50":40,"p90":40,"p95":40,"p99":40,"p999":40,"max":40}},"buy":{"sent":300,"errors":0,"response_ms":{"p50":40,"p90":40,"p95":40,"p99":40,"p999":40,"max":40}}}},"intervals":[{"interval":0,"stage":0,"starts_at":"2027-01-08T01:33:26.000Z","ends_at":"2027-01-08T01:33:27.000Z","planned_rate":100,"assigned_rate":100,"achieved_rate":100,"trusted":true,"marks":[],"missing_generators":[],"overloaded_generators":[],"total":{"sent":100,"errors":0,"response_ms":{"p50":40,"p90":40,"p95":40,"p99":40,"p999":40,"max":40}}},{"interval":1,"stage":0,"starts_at":"2027-01-08T01:33:27.000Z","ends_at":"2027-01-08T01:33:28.000Z","planned_rate":100,"assigned_rate":100,"achieved_rate":100,"trusted":true,"marks":[],"missing_generators":[],"overloaded_generators":[],"total":{"sent":100,"errors":0,"response_ms":{"p50":40,"p90":40,"p95":40,"p99":40,"p999":40,"max":40}}},{"interval":2,"stage":0,"starts_at":"2027-01-08T01:33:28.000Z","ends_at":"2027-01-08T01:33:29.000Z","planned_rate":100,"assigned_rate":100,"achieved_rate":100,"trusted":true,"marks":[],"missing_generators":[],"overloaded_generators":[],"total":{"sent":100,"errors":0,"response_ms":{"p50":40,"p90":40,"p95":40,"p99":40,"p999":40,"max":40}}},{"interval":3,"stage":0,"starts_at":"2027-01-08T01:33:29.000Z","ends_at":"2027-01-08T01:33:30.000Z","planned_rate":100,"assigned_rate":100,"achieved_rate":100,"trusted":true,"marks":[],"missing_generators":[],"overloaded_generators":[],"total":{"sent":100,"errors":0,"response_ms":{"p50":40,"p90":40,"p95":40,"p99":40,"p999":40,"max":40}}},{"interval":4,"stage":0,"starts_at":"2027-01-08T01:33:30.000Z","ends_at":"2027-01-08T01:33:31.000Z","planned_rate":100,"assigned_rate":100,"achieved_rate":100,"trusted":true,"marks":[],"missing_generators":[],"overloaded_generators":[],"total":{"sent":100,"errors":0,"response_ms":{"p50":40,"p90":40,"p95":40,"p99":40,"p999":40,"max":40}}},{"interval":5,"stage":0,"starts_at":"2027-01-08T01:33:31.000Z","ends_at":"2027-01-08T01:33:32.000Z","planned_rate":100,"assigned_rate":100,"achieved_rate":100,"trusted":true,"marks":[],"missing_generators":[],"overloaded_generators":[],"total":{"sent":100,"errors":0,"response_ms":{"p50":40,"p90":40,"p95":40,"p99":40,"p999":40,"max":40}}},{"interval":6,"stage":0,"starts_at":"2027-01-08T01:33:32.000Z","ends_at":"2027-01-08T01:33:33.000Z","planned_rate":100,"assigned_rate":100,"achieved_rate":100,"trusted":true,"marks":[],"missing_generators":[],"overloaded_generators":[],"total":{"sent":100,"errors":0,"response_ms":{"p50":40,"p90":40,"p95":40,"p99":40,"p999":40,"max":40}}},{"interval":7,"stage":0,"starts_at":"2027-01-08T01:33:33.000Z","ends_at":"2027-01-08T01:33:34.000Z","planned_rate":100,"assigned_rate":100,"achieved_rate":100,"trusted":true,"marks":[],"missing_generators":[],"overloaded_generators":[],"total":{"sent":100,"errors":0,"response_ms":{"p50":40,"p90":40,"p95":40,"p99":40,"p999":40,"max":40}}},{"interval":8,"stage":0,"starts_at":"2027-01-08T01:33:34.000Z","ends_at":"2027-01-08T01:33:35.000Z","planned_rate":100,"assigned_rate":100,"achieved_rate":100,"trusted":true,"marks":[],"missing_generators":[],"overloaded_generators":[],"total":{"sent":100,"errors":0,"response_ms":{"p50":40,"p90":40,"p95":40,"p99":40,"p999":40,"max":40}}},{"interval":9,"stage":0,"starts_at":"2027-01-08T01:33:35.000Z","ends_at":"2027-01-08T01:33:36.000Z","planned_rate":100,"assigned_rate":100,"achieved_rate":100,"trusted":true,"marks":[],"missing_generators":[],"overloaded_generators":[],"total":{"sent":100,"errors":0,"response_ms":{"p50":40,"p90":40,"p95":40,"p99":40,"p999":40,"max":40}}},{"interval":10,"stage":1,"starts_at":"2027-01-08T01:33:36.000Z","ends_at":"2027-01-08T01:33:37.000Z","planned_rate":200,"assigned_rate":200,"achieved_rate":200,"trusted":true,"marks":[],"missing_generators":[],"overloaded_generators":[],"total":{"sent":200,"errors":0,"response_ms":{"p50":40,"p90":40,"p95":40,"p99":40,"p999":40,"max":40}}},{"interval":11,"stage":1,"starts_at":"2027-01-08T01:33:37.000Z","ends_at":"2027-01-08T01:33:38.000Z","planned_rate":200,"assigned_rate":200,"achieved_rate":200,"trusted":true,"marks":[],"missing_generators":[],"overloaded_generators":[],"total":{"sent":200,"errors":0,"response_ms":{"p50":40,"p90":40,"p95":40,"p99":40,"p999":40,"max":40}}},{"interval":12,"stage":1,"starts_at":"2027-01-08T01:33:38.000Z","ends_at":"2027-01-08T01:33:39.000Z","planned_rate":200,"assigned_rate":200,"achieved_rate":200,"trusted":true,"marks":[],"missing_generators":[],"overloaded_generators":[],"total":{"sent":200,"errors":0,"response_ms":{"p50":40,"p90":40,"p95":40,"p99":40,"p999":40,"max":40}}},{"interval":13,"stage":1,"starts_at":"2027-01-08T01:33:39.000Z","ends_at":"2027-01-08T01:33:40.000Z","planned_rate":200,"assigned_rate":200,"achieved_rate":200,"trusted":true,"marks":[],"missing_generators":[],"overloaded_generators":[],"total":{"sent":200,"errors":0,"response_ms":{"p50":40,"p90":40,"p95":40,"p99":40,"p999":40,"max":40}}},{"interval":14,"stage":1,"starts_at":"2027-01-08T01:33:40.000Z","ends_at":"2027-01-08T01:33:41.000Z","planned_rate":200,"assigned_rate":200,"achieved_rate":200,"trusted":true,"marks":[],"missing_generators":[],"overloaded_generators":[],"total":{"sent":200,"errors":0,"response_ms":{"p50":40,"p90":40,"p95":40,"p99":40,"p999":40,"max":40}}},{"interval":15,"stage":1,"starts_at":"2027-01-08T01:33:41.000Z","ends_at":"2027-01-08T01:33:42.000Z","planned_rate":200,"assigned_rate":200,"achieved_rate":200,"trusted":true,"marks":[],"missing_generators":[],"overloaded_generators":[],"total":{"sent":200,"errors":0,"response_ms":{"p50":40,"p90":40,"p95":40,"p99":40,"p999":40,"max":40}}},{"interval":16,"stage":1,"starts_at":"2027-01-08T01:33:42.000Z","ends_at":"2027-01-08T01:33:43.000Z","planned_rate":200,"assigned_rate":200,"achieved_rate":200,"trusted":true,"marks":[],"missing_generators":[],"overloaded_generators":[],"total":{"sent":200,"errors":0,"response_ms":{"p50":40,"p90":40,"p95":40,"p99":40,"p999":40,"max":40}}},{"interval":17,"stage":1,"starts_at":"2027-01-08T01:33:43.000Z","ends_at":"2027-01-08T01:33:44.000Z","planned_rate":200,"assigned_rate":200,"achieved_rate":200,"trusted":true,"marks":[],"missing_generators":[],"overloaded_generators":[],"total":{"sent":200,"errors":0,"response_ms":{"p50":40,"p90":40,"p95":40,"p99":40,"p999":40,"max":40}}},{"interval":18,"stage":1,"starts_at":"2027-01-08T01:33:44.000Z","ends_at":"2027-01-08T01:33:45.000Z","planned_rate":200,"assigned_rate":200,"achieved_rate":200,"trusted":true,"marks":[],"missing_generators":[],"overloaded_generators":[],"total":{"sent":200,"errors":0,"response_ms":{"p50":40,"p90":40,"p95":40,"p99":40,"p999":40,"max":40}}},{"interval":19,"stage":1,"starts_at":"2027-01-08T01:33:45.000Z","ends_at":"2027-01-08T01:33:46.000Z","planned_rate":200,"assigned_rate":200,"achieved_rate":200,"trusted":true,"marks":[],"missing_generators":[],"overloaded_generators":[],"total":{"sent":200,"errors":0,"response_ms":{"p50":40,"p90":40,"p95":40,"p99":40,"p999":40,"max":40}}}]}
