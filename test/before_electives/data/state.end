
2786552989 12085 21 2 5684
