town,date,imsak,subuh,terbit,dhuha,dzuhur,ashar,maghrib,isya
Banda Aceh,2027-01-01,05:17,05:27,06:45,07:14,12:46,16:07,18:40,19:54
Banda Aceh,2027-01-02,05:18,05:28,06:45,07:14,12:46,16:08,18:40,19:54
Banda Aceh,2027-01-03,05:18,05:28,06:46,07:15,12:47,16:08,18:41,19:55
Banda Aceh,2027-01-04,05:19,05:29,06:46,07:15,12:47,16:09,18:41,19:55
Banda Aceh,2027-01-05,05:19,05:29,06:47,07:16,12:48,16:09,18:42,19:56
Banda Aceh,2027-01-06,05:20,05:30,06:47,07:16,12:48,16:10,18:42,19:56
Banda Aceh,2027-01-07,05:20,05:30,06:47,07:16,12:49,16:10,18:43,19:56
Banda Aceh,2027-01-08,05:20,05:30,06:48,07:17,12:49,16:10,18:43,19:57
Banda Aceh,2027-01-09,05:21,05:31,06:48,07:17,12:49,16:11,18:44,19:57
Banda Aceh,2027-01-10,05:21,05:31,06:48,07:17,12:50,16:11,18:44,19:57
Banda Aceh,2027-01-11,05:22,05:32,06:49,07:18,12:50,16:12,18:44,19:58
Banda Aceh,2027-01-12,05:22,05:32,06:49,07:18,12:50,16:12,18:45,19:58
Banda Aceh,2027-01-13,05:23,05:33,06:49,07:18,12:51,16:12,18:45,19:59
Banda Aceh,2027-01-14,05:23,05:33,06:50,07:18,12:51,16:13,18:46,19:59
Banda Aceh,2027-01-15,05:23,05:33,06:50,07:19,12:52,16:13,18:46,19:59
Banda Aceh,2027-01-16,05:24,05:34,06:50,07:19,12:52,16:13,18:47,20:00
Banda Aceh,2027-01-17,05:24,05:34,06:50,07:19,12:52,16:14,18:47,20:00
Banda Aceh,2027-01-18,05:24,05:34,06:51,07:19,12:53,16:14,18:47,20:00
Banda Aceh,2027-01-19,05:25,05:35,06:51,07:20,12:53,16:14,18:48,20:01
Banda Aceh,2027-01-20,05:25,05:35,06:51,07:20,12:53,16:15,18:48,20:01
Banda Aceh,2027-01-21,05:25,05:35,06:51,07:20,12:53,16:15,18:49,20:01
Banda Aceh,2027-01-22,05:26,05:36,06:52,07:20,12:54,16:15,18:49,20:01
Banda Aceh,2027-01-23,05:26,05:36,06:52,07:20,12:54,16:15,18:49,20:02
Banda Aceh,2027-01-24,05:26,05:36,06:52,07:20,12:54,16:16,18:50,20:02
Banda Aceh,2027-01-25,05:26,05:36,06:52,07:21,12:55,16:16,18:50,20:02
Banda Aceh,2027-01-26,05:27,05:37,06:52,07:21,12:55,16:16,18:50,20:02
Banda Aceh,2027-01-27,05:27,05:37,06:52,07:21,12:55,16:16,18:51,20:03
Banda Aceh,2027-01-28,05:27,05:37,06:52,07:21,12:55,16:17,18:51,20:03
Banda Aceh,2027-01-29,05:27,05:37,06:53,07:21,12:55,16:17,18:51,20:03
Banda Aceh,2027-01-30,05:28,05:38,06:53,07:21,12:56,16:17,18:52,20:03
Banda Aceh,2027-01-31,05:28,05:38,06:53,07:21,12:56,16:17,18:52,20:03
Bandung,2027-01-01,04:05,04:15,05:35,06:04,11:57,15:23,18:12,19:27
Bandung,2027-01-02,04:06,04:16,05:35,06:04,11:57,15:23,18:12,19:28
Bandung,2027-01-04,04:07,04:17,05:36,06:05,11:58,15:24,18:13,19:28
Bandung,2027-01-05,04:07,04:17,05:37,06:06,11:59,15:24,18:13,19:29
Bandung,2027-01-06,04:08,04:18,05:37,06:06,11:59,15:24,18:14,19:29
Bandung,2027-01-07,04:08,04:18,05:38,06:06,11:59,15:25,18:14,19:29
Bandung,2027-01-08,04:09,04:19,05:38,06:07,12:00,15:25,18:15,19:30
Bandung,2027-01-09,04:09,04:19,05:38,06:07,12:00,15:25,18:15,19:30
Bandung,2027-01-10,04:10,04:20,05:39,06:08,12:01,15:25,18:15,19:30
Bandung,2027-01-11,04:11,04:21,05:39,06:08,12:01,15:26,18:15,19:30
Bandung,2027-01-12,04:11,04:21,05:40,06:09,12:01,15:26,18:16,19:31
Bandung,2027-01-13,04:12,04:22,05:40,06:09,12:02,15:26,18:16,19:31
Bandung,2027-01-14,04:12,04:22,05:41,06:10,12:02,15:26,18:16,19:31
Bandung,2027-01-15,04:13,04:23,05:41,06:10,12:02,15:26,18:17,19:31
Bandung,2027-01-16,04:13,04:23,05:42,06:10,12:03,15:26,18:17,19:31
Bandung,2027-01-17,04:14,04:24,05:42,06:11,12:03,15:27,18:17,19:31
Bandung,2027-01-18,04:15,04:25,05:43,06:11,12:03,15:27,18:17,19:31
Bandung,2027-01-19,04:15,04:25,05:43,06:12,12:04,15:27,18:17,19:32
Bandung,2027-01-20,04:16,04:26,05:43,06:12,12:04,15:27,18:18,19:32
Bandung,2027-01-21,04:16,04:26,05:44,06:12,12:04,15:27,18:18,19:32
Bandung,2027-01-22,04:17,04:27,05:44,06:13,12:05,15:27,18:18,19:32
Bandung,2027-01-23,04:17,04:27,05:45,06:13,12:05,15:27,18:18,19:32
Bandung,2027-01-24,04:18,04:28,05:45,06:14,12:05,15:27,18:18,19:32
Bandung,2027-01-25,04:18,04:28,05:45,06:14,12:05,15:27,18:18,19:32
Bandung,2027-01-26,04:19,04:29,05:46,06:14,12:06,15:27,18:18,19:32
Bandung,2027-01-27,04:19,04:29,05:46,06:15,12:06,15:27,18:19,19:32
Bandung,2027-01-28,04:20,04:30,05:46,06:15,12:06,15:27,18:19,19:32
Bandung,2027-01-29,04:20,04:30,05:47,06:15,12:06,15:26,18:19,19:32
Bandung,2027-01-30,04:21,04:31,05:47,06:15,12:06,15:26,18:19,19:31
Bandung,2027-01-31,04:21,04:31,05:47,06:16,12:07,15:26,18:19,19:31
Jakarta,2027-01-01,04:10,04:20,05:39,06:08,12:00,15:26,18:14,19:29
Jakarta,2027-01-02,04:10,04:20,05:39,06:08,12:00,15:26,18:14,19:29
Jakarta,2027-01-03,04:11,04:21,05:40,06:09,12:01,15:26,18:15,19:30
Jakarta,2027-01-04,04:11,04:21,05:40,06:09,12:01,15:27,18:15,19:30
Jakarta,2027-01-05,04:12,04:22,05:41,06:10,12:02,15:27,18:15,19:30
Jakarta,2027-01-06,04:12,04:22,05:41,06:10,12:02,15:27,18:16,19:31
Jakarta,2027-01-07,04:13,04:23,05:42,06:11,12:02,15:28,18:16,19:31
Jakarta,2027-01-08,04:14,04:24,05:42,06:11,12:03,15:28,18:16,19:31
Jakarta,2027-01-09,04:14,04:24,05:43,06:12,12:03,15:28,18:17,19:32
Jakarta,2027-01-10,04:15,04:25,05:43,06:12,12:04,15:29,18:17,19:32
Jakarta,2027-01-11,04:15,04:25,05:44,06:13,12:04,15:29,18:17,19:32
Jakarta,2027-01-12,04:16,04:26,05:44,06:13,12:04,15:29,18:18,19:32
Jakarta,2027-01-13,04:16,04:26,05:45,06:13,12:05,15:29,18:18,19:32
Jakarta,2027-01-14,04:17,04:27,05:45,06:14,12:05,15:29,18:18,19:33
Jakarta,2027-01-15,04:17,04:27,05:46,06:14,12:06,15:30,18:19,19:33
Jakarta,2027-01-16,04:18,04:28,05:46,06:15,12:06,15:30,18:19,19:33
Jakarta,2027-01-17,04:18,04:28,05:46,06:15,12:06,15:30,18:19,19:33
Jakarta,2027-01-18,04:19,04:29,05:47,06:15,12:07,15:30,18:19,19:33
Jakarta,2027-01-19,04:20,04:30,05:47,06:16,12:07,15:30,18:19,19:33
Jakarta,2027-01-20,04:20,04:30,05:48,06:16,12:07,15:30,18:20,19:33
Jakarta,2027-01-21,04:21,04:31,05:48,06:17,12:07,15:30,18:20,19:33
Jakarta,2027-01-22,04:21,04:31,05:48,06:17,12:08,15:30,18:20,19:34
Jakarta,2027-01-23,04:22,04:32,05:49,06:17,12:08,15:30,18:20,19:34
Jakarta,2027-01-24,04:22,04:32,05:49,06:18,12:08,15:30,18:20,19:34
Jakarta,2027-01-25,04:23,04:33,05:50,06:18,12:08,15:30,18:20,19:34
Jakarta,2027-01-26,04:23,04:33,05:50,06:18,12:09,15:30,18:21,19:34
Jakarta,2027-01-27,04:24,04:34,05:50,06:19,12:09,15:30,18:21,19:34
Jakarta,2027-01-28,04:24,04:34,05:51,06:19,12:09,15:30,18:21,19:34
Jakarta,2027-01-29,04:25,04:35,05:51,06:19,12:09,15:30,18:21,19:34
Jakarta,2027-01-30,04:25,04:35,05:51,06:19,12:10,15:30,18:21,19:33
Jakarta,2027-01-31,04:25,04:35,05:52,06:20,12:10,15:30,18:21,19:33
Medan,2027-01-01,05:01,05:11,06:28,06:57,12:33,15:55,18:30,19:44
Medan,2027-01-02,05:01,05:11,06:29,06:58,12:33,15:56,18:30,19:44
Medan,2027-01-03,05:02,05:12,06:29,06:58,12:33,15:56,18:31,19:45
Medan,2027-01-04,05:02,05:12,06:30,06:58,12:34,15:57,18:31,19:45
Medan,2027-01-05,05:03,05:13,06:30,06:59,12:34,15:57,18:32,19:45
Medan,2027-01-06,05:03,05:13,06:30,06:59,12:35,15:57,18:32,19:46
Medan,2027-01-07,05:03,05:13,06:31,07:00,12:35,15:58,18:33,19:46
Medan,2027-01-08,05:04,05:14,06:31,07:00,12:36,15:58,18:33,19:46
Medan,2027-01-09,05:04,05:14,06:31,07:00,12:36,15:59,18:33,19:47
Medan,2027-01-10,05:05,05:15,06:32,07:01,12:36,15:59,18:34,19:47
Medan,2027-01-11,05:05,05:15,06:32,07:01,12:37,15:59,18:34,19:48
Medan,2027-01-12,05:06,05:16,06:33,07:01,12:37,16:00,18:35,19:48
Medan,2027-01-13,05:06,05:16,06:33,07:02,12:37,16:00,18:35,19:48
Medan,2027-01-14,05:06,05:16,06:33,07:02,12:38,16:00,18:35,19:49
Medan,2027-01-15,05:07,05:17,06:33,07:02,12:38,16:01,18:36,19:49
Medan,2027-01-16,05:07,05:17,06:34,07:02,12:39,16:01,18:36,19:49
Medan,2027-01-17,05:08,05:18,06:34,07:03,12:39,16:01,18:37,19:49
Medan,2027-01-18,05:08,05:18,06:34,07:03,12:39,16:02,18:37,19:50
Medan,2027-01-19,05:08,05:18,06:35,07:03,12:39,16:02,18:37,19:50
Medan,2027-01-20,05:09,05:19,06:35,07:03,12:40,16:02,18:38,19:50
Medan,2027-01-21,05:09,05:19,06:35,07:04,12:40,16:02,18:38,19:51
Medan,2027-01-22,05:09,05:19,06:35,07:04,12:40,16:03,18:38,19:51
Medan,2027-01-23,05:10,05:20,06:36,07:04,12:41,16:03,18:39,19:51
Medan,2027-01-24,05:10,05:20,06:36,07:04,12:41,16:03,18:39,19:51
Medan,2027-01-25,05:10,05:20,06:36,07:04,12:41,16:03,18:39,19:51
Medan,2027-01-26,05:11,05:21,06:36,07:04,12:41,16:03,18:40,19:52
Medan,2027-01-27,05:11,05:21,06:36,07:05,12:42,16:03,18:40,19:52
Medan,2027-01-28,05:11,05:21,06:36,07:05,12:42,16:04,18:40,19:52
Medan,2027-01-29,05:11,05:21,06:37,07:05,12:42,16:04,18:40,19:52
Medan,2027-01-30,05:12,05:22,06:37,07:05,12:42,16:04,18:41,19:52
Medan,2027-01-31,05:12,05:22,06:37,07:05,12:42,16:04,18:41,19:52
Semarang,2027-01-01,03:54,04:04,05:23,05:52,11:46,15:11,18:01,19:16
Semarang,2027-01-02,03:54,04:04,05:24,05:53,11:46,15:12,18:01,19:17
Semarang,2027-01-03,03:55,04:05,05:24,05:53,11:46,15:12,18:02,19:17
Semarang,2027-01-04,03:55,04:05,05:25,05:54,11:47,15:12,18:02,19:17
Semarang,2027-01-05,03:56,04:06,05:25,05:54,11:47,15:13,18:02,19:18
Semarang,2027-01-06,03:56,04:06,05:26,05:55,11:48,15:13,18:03,19:18
Semarang,2027-01-07,03:57,04:07,05:26,05:55,11:48,15:13,18:03,19:18
Semarang,2027-01-08,03:58,04:08,05:27,05:56,11:49,15:14,18:03,19:18
Semarang,2027-01-09,03:58,04:08,05:27,05:56,11:49,15:14,18:04,19:19
Semarang,2027-01-10,03:59,04:09,05:28,05:57,11:49,15:14,18:04,19:19
Semarang,2027-01-11,03:59,04:09,05:28,05:57,11:50,15:14,18:04,19:19
Semarang,2027-01-12,04:00,04:10,05:29,05:57,11:50,15:15,18:05,19:19
Semarang,2027-01-13,04:00,04:10,05:29,05:58,11:50,15:15,18:05,19:20
Semarang,2027-01-14,04:01,04:11,05:29,05:58,11:51,15:15,18:05,19:20
Semarang,2027-01-15,04:02,04:12,05:30,05:59,11:51,15:15,18:05,19:20
Semarang,2027-01-16,04:02,04:12,05:30,05:59,11:52,15:15,18:06,19:20
Semarang,2027-01-17,04:03,04:13,05:31,06:00,11:52,15:15,18:06,19:20
Semarang,2027-01-18,04:03,04:13,05:31,06:00,11:52,15:15,18:06,19:20
Semarang,2027-01-19,04:04,04:14,05:32,06:00,11:52,15:16,18:06,19:20
Semarang,2027-01-20,04:04,04:14,05:32,06:01,11:53,15:16,18:06,19:20
Semarang,2027-01-21,04:05,04:15,05:33,06:01,11:53,15:16,18:07,19:21
Semarang,2027-01-22,04:05,04:15,05:33,06:01,11:53,15:16,18:07,19:21
Semarang,2027-01-23,04:06,04:16,05:33,06:02,11:54,15:16,18:07,19:21
Semarang,2027-01-24,04:06,04:16,05:34,06:02,11:54,15:16,18:07,19:21
Semarang,2027-01-25,04:07,04:17,05:34,06:03,11:54,15:16,18:07,19:21
Semarang,2027-01-26,04:07,04:17,05:34,06:03,11:54,15:16,18:07,19:21
Semarang,2027-01-27,04:08,04:18,05:35,06:03,11:55,15:15,18:07,19:21
Semarang,2027-01-28,04:08,04:18,05:35,06:04,11:55,15:15,18:07,19:20
Semarang,2027-01-29,04:09,04:19,05:35,06:04,11:55,15:15,18:08,19:20
Semarang,2027-01-30,04:09,04:19,05:36,06:04,11:55,15:15,18:08,19:20
Semarang,2027-01-31,04:10,04:20,05:36,06:04,11:55,15:15,18:08,19:20
Surabaya,2027-01-01,03:44,03:54,05:13,05:43,11:36,15:02,17:52,19:08
Surabaya,2027-01-02,03:44,03:54,05:14,05:43,11:37,15:02,17:52,19:08
Surabaya,2027-01-03,03:45,03:55,05:14,05:43,11:37,15:03,17:53,19:08
Surabaya,2027-01-04,03:45,03:55,05:15,05:44,11:38,15:03,17:53,19:09
Surabaya,2027-01-05,03:46,03:56,05:15,05:44,11:38,15:03,17:53,19:09
Surabaya,2027-01-06,03:47,03:57,05:16,05:45,11:38,15:04,17:54,19:09
Surabaya,2027-01-07,03:47,03:57,05:16,05:45,11:39,15:04,17:54,19:09
Surabaya,2027-01-08,03:48,03:58,05:17,05:46,11:39,15:04,17:55,19:10
Surabaya,2027-01-09,03:48,03:58,05:17,05:46,11:40,15:05,17:55,19:10
Surabaya,2027-01-10,03:49,03:59,05:18,05:47,11:40,15:05,17:55,19:10
Surabaya,2027-01-11,03:49,03:59,05:18,05:47,11:40,15:05,17:55,19:10
Surabaya,2027-01-12,03:50,04:00,05:19,05:48,11:41,15:05,17:56,19:11
Surabaya,2027-01-13,03:51,04:01,05:19,05:48,11:41,15:05,17:56,19:11
Surabaya,2027-01-14,03:51,04:01,05:20,05:49,11:41,15:06,17:56,19:11
Surabaya,2027-01-15,03:52,04:02,05:20,05:49,11:42,15:06,18:02,19:11
Surabaya,2027-01-16,03:52,04:02,05:21,05:49,11:42,15:06,17:57,19:11
Surabaya,2027-01-17,03:53,04:03,05:21,05:50,11:43,15:06,17:57,19:11
Surabaya,2027-01-18,03:53,04:03,05:21,05:50,11:43,15:06,17:57,19:11
Surabaya,2027-01-19,03:54,04:04,05:22,05:51,11:43,15:06,17:57,19:12
Surabaya,2027-01-20,03:54,04:04,05:22,05:51,11:43,15:06,17:58,19:12
Surabaya,2027-01-21,03:55,04:05,05:23,05:51,11:44,15:06,17:58,19:12
Surabaya,2027-01-22,03:56,04:06,05:23,05:52,11:44,15:06,17:58,19:12
Surabaya,2027-01-23,03:56,04:06,05:24,05:52,11:44,15:06,17:58,19:12
Surabaya,2027-01-24,03:57,04:07,05:24,05:52,11:45,15:06,17:58,19:12
Surabaya,2027-01-25,03:57,04:07,05:24,05:53,11:45,15:06,17:58,19:12
Surabaya,2027-01-26,03:58,04:08,05:25,05:53,11:45,15:06,17:58,19:12
Surabaya,2027-01-27,03:58,04:08,05:25,05:53,11:45,15:06,17:58,19:12
Surabaya,2027-01-28,03:59,04:09,05:25,05:54,11:45,15:06,17:59,19:12
Surabaya,2027-01-29,03:59,04:09,05:26,05:54,11:46,15:06,17:59,19:12
Surabaya,2027-01-30,04:00,04:10,05:26,05:54,11:46,15:06,17:59,19:11
Surabaya,2027-01-31,04:00,04:10,05:26,05:55,11:46,15:05,17:59,19:11
