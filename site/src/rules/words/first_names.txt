Aaron Abigail Adam Agnes Ahmed Aisha Alan Albert Alexander Alfred Alice Amanda Amelia Amy Andrew
Angela Ann Anna Annabelle Anthony Arthur Barbara Beatrice Ben Bernard Beth Betty Bill Bob Brenda
Brian Bruce Carl Carlos Carol Catherine Charles Charlotte Chloe Chris Claire Clara Colin Cynthia
Daniel David Deborah Dennis Diana Donald Donna Doris Dorothy Douglas Edith Edna Edward Eileen
Eleanor Elizabeth Ella Emily Emma Eric Ernest Ethel Eva Evelyn Fatima Felix Fiona Florence Frances
Frank Fred Gary George Gerald Gladys Gloria Gordon Grace Greg Hannah Harold Harry Hazel Helen Henry
Howard Hugh Ian Ida Irene Isaac Isabella Ivan Ivy Jack Jacob James Jane Janet Jean Jeff Jennifer
Jessica Jill Jim Joan Joe John Jose Joseph Joyce Juan Judith Julia June Karen Kate Keith Kenneth
Kevin Kim Larry Laura Lee Leo Lillian Linda Lisa Louis Lucy Luke Margaret Maria Mark Martha Mary
Matthew Max Mei Michael Mildred Mohammed Nancy Neil Nicholas Noah Nora Norman Olga Oliver Olivia
Omar Oscar Pamela Patricia Patrick Paul Peggy Peter Philip Priya Quentin Rachel Raj Ralph Raymond
Rebecca Richard Robert Roger Ronald Rose Roy Ruth Sam Sandra Sarah Scott Sharon Shirley Sophie
Stanley Stephen Sue Susan Sylvia Ted Teresa Thomas Tim Tom Ursula Valerie Vera Victor Vincent Violet
Virginia Walter Wanda Wayne Wendy William Winifred Xavier Yusuf Yvonne Zachary Zoe
