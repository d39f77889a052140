expect exact(1250) == "£1,250.00" and exact(-0.05) == "−£0.05"
expect pounds(1000) == "£1,000" and pounds(12.50) == "£12.50"
expect about(1249.50) == "£1,250" and about(-7.49) == "−£7" and about(-0.20) == "−£0.20"
expect percent(40) == "40%" and percent(4.80) == "4.8%" and percent(0.05) == "0.05%"
expect ticket_count(1) == "1 ticket" and ticket_count(2880) == "2,880 tickets"
expect [0, 1, 505, 999, 1000].map(tickets => percent_full(tickets, 1000)) == [0, 1, 51, 99, 100]
expect [1, 190, 191, 999].map(tickets => percent_needed(tickets, 1000)) == [1, 19, 20, 100]
expect bare_pounds(1250) == "1,250" and bare_pounds(0.5) == "0.50" and bare_percent(4.80) == "4.8"
